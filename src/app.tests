import ./classroom { sample_class }

pub fn sample_app() -> App {
  App {
    class_number: 1,
    score_to_beat: 20,
    floor: 5,
    term: Term.new(sample_class()),
    pupil: 0,
    skill: :letters,
  }
}

test "going back from the report gives each morning in turn, whatever is rearranged on the way" {
  var app = App.new(7), mornings = List<Term>()
  while not app.term.is_over() {
    app.seat_the_rest()
    mornings.push(app.term)
    app.teach()
  }

  for morning in reverse mornings {
    app.undo_day()
    expect app.term == morning
    app.move_cursor(0, 1)
    app.unseat()
  }

  expect mornings.size == 12 and app.past.is_empty()
}
