// The book's page, with a row for each class that has an unfinished term or a best.
import extra/tui { Frame, Style }
import ./book { Entry }
import ./game { Game }
import ./ink

const heading_row = 2
const first_class_row = 3
const class_rows = 18
const beaten_column = 56

pub fn draw(edit frame: Frame, game: Game) {
  frame.put(1, 0, "The school book", ink.gold)
  frame.put(beaten_column, 0, "Classes beaten: {game.book.classes_beaten()}", ink.strong)
  classes = game.book.classes()
  if classes.is_empty() {
    frame.put(1, heading_row, "No classes yet: none has an unfinished term or a best.", ink.plain)
    return
  }

  frame.put(2, heading_row, in_columns("Class", "Day", "To beat", "Best"), ink.faint)

  // The list scrolls to keep the chosen row in the middle, as far as its ends allow.
  first = (game.chosen_row - class_rows / 2).clamp(0, max(classes.size - class_rows, 0))
  shown = classes[first..].first_items(class_rows)
  for index, number in shown {
    is_chosen = first + index == game.chosen_row
    row = first_class_row + index
    if is_chosen { frame.put(0, row, "▸", ink.strong) }
    frame.put(2, row, describe(number, game.book.entries[number]), Style { bold: is_chosen })
  }

  if shown.size < classes.size {
    position = "Rows {first + 1} to {first + shown.size} of {classes.size}"
    frame.put(2, first_class_row + class_rows, position, ink.faint)
  }
}

fn describe(class_number: Int, entry: Entry) -> Text {
  day = if entry.days is some(days) { "{days.size}" } else { "" }
  (score, verdict) = if entry.best is some(best) {
    ("{best.score}", best.verdict(entry.score_to_beat).text())
  } else {
    ("", "")
  }

  "{in_columns("{class_number}", day, "{entry.score_to_beat}", score)}  {verdict}"
}

// The first column has room for any number that --class takes.
fn in_columns(class: Str, day: Str, to_beat: Str, best: Str) -> Text {
  class.pad_end(20) + day.pad_start(5) + to_beat.pad_start(11) + best.pad_start(8)
}
