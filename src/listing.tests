// The book's page, and its keys.
import ./classroom { book_rows, new_game, play, usual_term }

test "the classroom and the report list b, and b or Escape comes back to them" {
  var game = new_game(7)
  before = play(edit game, each("", "sts", usual_term)).text()
  keys = before.lines()[23].trim()
  expect keys.contains("b book") and keys.ends_with("q quit")
  book = game.book
  expect play(edit game, "bjktsxur").text().contains("The school book")
  expect play(edit game, each("b", "\x1b")).text() == before and game.book == book
}

test "an empty book says so, and has nothing to open or drop" {
  var game = new_game(7)
  page = play(edit game, "b").text()
  expect page.contains("No classes yet") and page.contains("Classes beaten: 0")
  expect play(edit game, "jk\rdy").text() == page
}

test "the widest row fits" {
  var game = new_game(Int.min_value())
  [row] = book_rows(play(edit game, "t".repeat(12) + "ub")) else panic("there's one class")
  expect row.starts_with("▸ -9223372036854775808 12 ") and row.ends_with(" 12 left behind")
}

test "the list scrolls, and Enter opens the chosen class" {
  var game = new_game(1)
  for number in 1..=30 {
    game.open(number)
    _ = play(edit game, "st")
  }

  (up, down) = each(("k", "j"), ("\x1b[A", "\x1b[B"))
  expect book_rows(play(edit game, "b" + up))[0].starts_with("▸ 30 2 ")
  for number in reverse 1..30 {
    rows = book_rows(play(edit game, down))
    expect rows.size == 18 and rows.count(row => row.starts_with("▸ {number} 2 ")) == 1
  }

  expect book_rows(play(edit game, down + up))[16].starts_with("▸ 2 2 ")
  screen = play(edit game, down + "\r").text()
  expect screen.contains("Class 1 ") and screen.contains("Day 2 of 12")
}

test "n opens a random class, and the term that was left stays in the book" {
  var game = new_game(-5)
  left = play(edit game, "sts").text()
  expect play(edit game, "bn").text().contains("Day 1 of 12") and game.app.class_number != -5
  expect game.book.classes() == [-5] and play(edit game, "b\r").text() == left
}

test "d asks, and then drops the chosen term and no other" {
  var game = new_game(7)
  _ = play(edit game, "stst")
  game.open(2)
  playing = play(edit game, "st").text()
  page = play(edit game, "bj").text()
  expect play(edit game, "dk\rb").text().contains("Drop the unfinished term of class 7? (y/n)")
  expect play(edit game, each("n", "\x1b")).text() == page
  expect book_rows(play(edit game, "dy")) == ["▸ 2 2 21"]
  expect play(edit game, "b").text() == playing
}

test "a class that keeps its best after a drop stays chosen, and d then does nothing" {
  var game = new_game(7)
  _ = play(edit game, usual_term + "u")
  game.open(2)
  page = play(edit game, "stbjdy")
  expect book_rows(page) == ["▸ 7 21 21 matched", "2 2 21"]
  expect play(edit game, "d").text() == page.text()
}
