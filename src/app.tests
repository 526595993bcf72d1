import ./classroom { sample_class }

pub fn sample_app() -> App {
  App {
    class_number: 1,
    score_to_beat: 20,
    floor: 5,
    term: Term.new(sample_class()),
    pupil: 0,
    skill: :letters,
  }
}

test "going back from the report gives each morning in turn, whatever is rearranged on the way" {
  var app = App.new(7), mornings = List<Term>()
  while not app.term.is_over() {
    app.seat_the_rest()
    mornings.push(app.term)
    app.teach()
  }

  for morning in reverse mornings {
    app.undo_day()
    expect app.term == morning
    app.move_cursor(0, 1)
    app.unseat()
  }

  expect mornings.size == 12 and app.past.is_empty()
}

test "going back remembers a morning's circles in place of older ones, unless it has none" {
  var app = App.new(7)
  app.teach()
  app.seat_the_rest()
  first = app.term.seats
  app.undo_day()
  app.teach()
  expect not app.term.has_circles() and app.remembered_today() == first

  app.undo_day()
  app.teach()
  expect app.remembered_today() == first

  app.seat()
  second = app.term.seats
  app.undo_day()
  app.teach()
  app.put_back()
  expect second != first and app.term.seats == second and app.remembered_today() == second
}

test "nothing is remembered for the first day, which can't be left, or for the report" {
  var app = App.new(7)
  app.seat_the_rest()
  app.undo_day()
  while not app.term.is_over() { app.teach() }
  app.undo_day()
  expect app.remembered.is_empty()
}

test "putting back leaves the highlighted leader alone, unless it seats someone" {
  var app = App.new(7)
  app.teach()
  app.seat()
  app.undo_day()
  app.teach()
  app.choose_next_leader()
  expect app.choice == 1
  app.put_back()
  expect app.choice == 0

  app.choose_next_leader()
  app.put_back()
  expect app.choice == 1
}

test "a term has a diary from its first seat until the report" {
  var app = App.new(7)
  expect app.diary() is none
  app.seat()
  expect app.diary() == [app.term.seats]
  app.unseat()
  expect app.diary() is none
  while not app.term.is_over() {
    app.teach()
    expect app.diary()?.size == if app.term.is_over() { none } else { app.term.day }
  }
}

type Step =
  | seat(columns: u8, rows: u8)
  | free(rows: u8)
  | seat_the_rest
  | put_back
  | teach
  | undo_day

test "any unfinished term is taken up exactly, with its earlier mornings" (
  number: Int,
  steps: List<Step>,
) {
  set_time_limit(120s)
  var app = App.new(number)
  for step in steps {
    match step {
      :seat(columns, rows) => {
        app.move_cursor(columns, rows)
        app.choose_next_leader()
        app.seat()
      }
      :free(rows) => {
        app.move_cursor(0, rows)
        app.unseat()
      }
      :seat_the_rest => app.seat_the_rest()
      :put_back => app.put_back()
      :teach => if not app.term.is_over() { app.teach() }
      :undo_day => app.undo_day()
    }
  }

  resumed = App.resume(number, app.diary() else return)
  expect resumed.term == app.term and resumed.past == app.past
  expect resumed.score_to_beat == app.score_to_beat and resumed.floor == app.floor
}
