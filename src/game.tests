import ./book { idle_term }

// Returns a game that's in the middle of this term, and has nothing else in its book. A
// hand-made class can't be opened again from there, since its number deals other children.
pub fn game_around(take app: App) -> Game {
  var book = Book.new()
  book.keep_term(app.class_number, app.score_to_beat, app.diary())
  if app.term.is_over() {
    _ = book.finish_term(app.class_number, app.score_to_beat, outcome_of(app))
  }

  Game { app, book }
}

test "the game opens the class that's asked for, or else the unfinished term that was changed last" {
  var book = Book.new()
  book.keep_term(7, 21, idle_term(3))
  book.keep_term(2, 21, idle_term(2))
  _ = book.finish_term(5, 22, Outcome { score: 22, left_behind: 0 })
  (asked, number, day): (Int?, Int, Int) = each((none, 2, 2), (7, 7, 3), (5, 5, 1), (9, 9, 1))
  game = Game.new(book, asked)
  expect game.app.class_number == number and game.app.term.day == day
  expect game.page is :term and game.book.classes() == [5, 2, 7]
}

test "it opens on the page of rules if the book is empty" {
  expect Game.new(Book.new(), each(none, some(7))).page is :guide
}

test "a move that leaves the circles and the day alone doesn't count as a change" {
  var game = Game.new(Book.new(), 7)
  game.play(:seat)
  game.open(2)
  game.play(:teach)
  game.open(7)
  game.play(:move_cursor(0, 1))
  game.play(each(Move.choose_next_leader, Move.unseat, Move.undo_day))
  expect game.book.classes() == [2, 7]
  game.play(:teach)
  expect game.book.classes() == [7, 2]
}

test "a term that's taken back to an empty first morning leaves the book" {
  var game = Game.new(Book.new(), 7)
  game.play(:teach)
  game.play(:undo_day)
  expect game.book.entries.is_empty()
}
