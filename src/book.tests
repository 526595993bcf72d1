import ./app { App }
import ./classroom { from_teacher }
import ./diary { circles }

// Returns a term on this day, in which nobody has ever been seated.
pub fn idle_term(day: Int) -> Diary { List.filled(day, circles([])) }

fn ended(score: Int, left_behind: Headcount) -> Outcome { Outcome { score, left_behind } }

test "fewer left behind is better whatever the scores, then a higher score, and a tie isn't" {
  ranked = [ended(30, 12), ended(16, 1), ended(22, 1), ended(-3, 0), ended(21, 0), ended(22, 0)]
  (first, second) = (each(0..6), each(0..6))
  var book = Book.new()
  expect book.finish_term(7, 21, ranked[first])
  expect book.finish_term(7, 21, ranked[second]) == (second > first)
  expect book.best(7) == ranked[max(first, second)]
}

test "only a higher score with nobody left behind counts as beating a class" {
  var book = Book.new()
  outcomes = [ended(22, 0), ended(21, 0), ended(20, 0), ended(22, 1)]
  for number, outcome in outcomes { _ = book.finish_term(number, 21, outcome) }
  expect outcomes.map(outcome => outcome.verdict(21).text())
    == ["beat", "matched", "fell short", "1 left behind"]
  expect book.classes_beaten() == 1
}

test "the class that was changed last comes first, but only an unfinished term is taken up" {
  var book = Book.new()
  expect book.latest_unfinished() is none
  for number in [1, 2, 3, 2] { book.keep_term(number, 21, idle_term(2)) }
  expect book.classes() == [2, 3, 1] and book.latest_unfinished() == 2
  _ = book.finish_term(1, 21, ended(21, 0))
  expect book.classes() == [1, 2, 3] and book.latest_unfinished() == 2
}

test "dropping a term keeps its class in the book only if it has a best" {
  var book = Book.new()
  _ = book.finish_term(1, 21, ended(21, 0))
  for number in [1, 2, 3] { book.keep_term(number, 21, idle_term(number + 1)) }
  for number in [1, 2] { book.keep_term(number, 21, none) }
  expect book.classes() == [1, 3]
  expect book.days(1) is none and book.best(1) == ended(21, 0) and book.days(3) == idle_term(4)
}

fn sample_book() -> Book {
  var book = Book.new(), app = App.new(7)
  app.seat_the_rest()
  app.teach()
  app.seat()
  _ = book.finish_term(7, 21, ended(-3, 12))
  _ = book.finish_term(2, 21, ended(22, 0))
  book.keep_term(7, 21, app.diary())
  book.keep_term(-5, 19, idle_term(2))
  book
}

test "a book reads back as it was, in the same order" {
  book = each(Book.new(), sample_book())
  again = Book.from_bytes(book.to_bytes())
  expect again == book and again.classes() == book.classes()
}

test "a book that's cut short anywhere, or has any byte changed, is damaged" {
  saved = sample_book().to_bytes()
  for at, byte in saved {
    expect Book.from_bytes(saved[..at]) fails :damaged
    var changed = copy saved
    changed[at] = byte ^ 1
    expect Book.from_bytes(changed) fails :damaged
  }
}

// Returns a sound book in which the youngest child of class 7 learns Accounts on day 3.
pub fn forbidden_book() -> Book {
  var book = sample_book()
  book.keep_term(7, 21, [circles([]), circles([]), circles([(11, from_teacher(:accounts))])])
  book
}

test "a book that holds a term against the rules is refused" {
  expect Book.from_bytes(forbidden_book().to_bytes()) fails :forbidden_term
}
