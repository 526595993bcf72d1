import ./app { sample_app }
import ./book { idle_term }
import ./term { Seats, Term }

// Returns a game on the first morning of the hand-made class, with an empty book. That class can't
// be opened again from there, since its number deals other children.
pub fn sample_game() -> Game { Game { app: sample_app(), book: Book.new() } }

test "the game opens the class that's asked for, or else the unfinished term that was changed last" {
  var book = Book.new()
  book.keep_term(7, 21, idle_term(3))
  book.keep_term(2, 21, idle_term(2))
  _ = book.finish_term(5, 22, Outcome { score: 22, left_behind: 0 })
  (asked, number, day): (Int?, Int, Int) = each((none, 2, 2), (7, 7, 3), (5, 5, 1), (9, 9, 1))
  game = Game.new(book, asked)
  expect game.app.class_number == number and game.app.term.day == day
  expect game.page is :term and game.book.classes() == [5, 2, 7]
}

test "it opens on the page of rules if the book is empty" {
  expect Game.new(Book.new(), each(none, some(7))).page is :guide
}

test "a move that leaves the circles and the day alone doesn't count as a change" {
  var game = Game.new(Book.new(), 7)
  game.play(:seat)
  game.open(2)
  game.play(:teach)
  game.open(7)
  game.play(:move_cursor(0, 1))
  game.play(each(Move.choose_next_leader, Move.unseat, Move.put_back, Move.undo_day))
  expect game.book.classes() == [2, 7]
  game.play(:teach)
  expect game.book.classes() == [7, 2]
}

test "a term that's taken back to an empty first morning leaves the book" {
  var game = Game.new(Book.new(), 7)
  game.play(:teach)
  game.play(:undo_day)
  expect game.book.entries.is_empty()
}

// A slow, plain model of the book, from README.md's words. It keeps whole mornings, not diaries.
data Record { class_number: Int, mornings: List<Term> = [], outcomes: List<Outcome> = [] }

fn Record.best(self) -> Outcome? {
  @outcomes.min_by(outcome => (outcome.left_behind, -outcome.score))
}

type ClassNumber = Int where 1 <= it <= 3

type Step =
  | open(ClassNumber)
  | drop(ClassNumber)
  | restart
  | seat(rows: u8)
  | free(rows: u8)
  | teach
  | undo_day
  | put_back
  | change_earlier_day(days_back: u8, rows: u8)
  | finish(idle_days: u8)

fn moves_for(step: Step) -> List<Move> {
  match step {
    :open(_) | :drop(_) | :restart => []
    :seat(rows) => [:move_cursor(0, rows), :seat]
    :free(rows) => [:move_cursor(0, rows), :unseat]
    :teach => [:teach]
    :undo_day => [:undo_day]
    :put_back => [:put_back]
    :change_earlier_day(days_back, rows) => List.filled(days_back % 13, Move.undo_day)
      + [Move.move_cursor(0, rows), Move.unseat]
      + List.filled_by(2 * (days_back % 13), at => if at % 2 == 0 {
        Move.teach
      } else {
        Move.put_back
      })
    :finish(idle_days) => List.filled(idle_days % 4, Move.teach)
      + List.filled_by(24, at => if at % 2 == 0 { Move.seat_the_rest } else { Move.teach })
  }
}

fn mornings_of(app: App) -> List<Term> {
  if app.past.is_empty() and app.term.seats.all(seat => seat is none) { return [] }
  app.past + [app.term]
}

fn record_of(records: [Record], class_number: Int) -> Record {
  records.first_where(record => record.class_number == class_number) else Record { class_number }
}

fn put_first(edit records: List<Record>, take record: Record) {
  records.retain(other => other.class_number != record.class_number)
  if not record.mornings.is_empty() or not record.outcomes.is_empty() { records.insert(0, record) }
}

fn play_against_book_model(edit game: Game, edit records: List<Record>, move: Move) {
  if game.app.term.is_over() and move is not :undo_day { return }
  before = mornings_of(game.app)
  game.play(move)
  if mornings_of(game.app) == before { return }

  var record = Record {
    ..record_of(records, game.app.class_number),
    mornings: mornings_of(game.app),
  }

  if game.app.term.is_over() {
    earlier = record.best()
    left_behind = score.gains(game.app.term).count(gain => gain < game.app.floor)
    record.outcomes.push(Outcome { score: score.of(game.app.term), left_behind })
    record.mornings = []
    expect game.is_new_best == (record.best() != earlier)
  }

  put_first(edit records, record)
}

test "over any play, drops and restarts, the book agrees with a plain model" (steps: List<Step>) {
  set_time_limit(120s)
  var game = Game.new(Book.new(), 1), records = List<Record>(), file = game.book.to_bytes()
  for step in steps.first_items(20) {
    changes_before = game.changes
    for move in moves_for(step) { play_against_book_model(edit game, edit records, move) }
    match step {
      :open(number) => game.open(number)
      :drop(number) => {
        game.drop_term(number)
        record = record_of(records, number)
        if not record.mornings.is_empty() {
          put_first(edit records, Record { ..record, mornings: [] })
        }
      }
      :restart => {
        latest = records.first_where(record => not record.mornings.is_empty())?.class_number
        game = Game.new(Book.from_bytes(file), if latest is none { 1 } else { none })
        expect game.app.class_number == (latest else 1)
      }
      else => {}
    }

    if game.changes > changes_before { file = game.book.to_bytes() }
    expect file == game.book.to_bytes()
    expect game.book.classes() == records.map(record => record.class_number)
    for record in records {
      expect game.book.best(record.class_number) == record.best()
      expect (game.book.days(record.class_number) else [])
        == record.mornings.map(morning => morning.seats)
    }

    expect game.app.term.is_over()
      or mornings_of(game.app) == record_of(records, game.app.class_number).mornings
  }
}

// A plain model of what `u` remembers and `p` puts back, from README.md's words. It lists every
// morning that was left, and seats the children one at a time, as the player would.
fn last_circles(left: [Term], day: Int) -> Seats? {
  left.last_where(morning => morning.day == day and morning.seats != [none; 12])?.seats
}

fn seated_by_hand(take morning: Term, seats: Seats?) -> Term {
  for learner, seat in seats else [none; 12] {
    if morning.seats[learner] is none and seat is some(lesson) {
      morning.seat(learner, lesson) catch _ {}
    }
  }

  morning
}

fn play_against_put_back_model(edit game: Game, edit left: List<Term>, move: Move) {
  if game.app.term.is_over() and move is not :undo_day { return }
  before = game.app.term
  game.play(move)
  if game.app.term.day < before.day { left.push(before) }
  if move is :put_back {
    expect game.app.term == seated_by_hand(before, last_circles(left, before.day))
  }

  expect game.app.remembered_today() == last_circles(left, game.app.term.day)
}

test "over any play, the circles that are put back agree with a plain model, and can be saved" (
  steps: List<Step>,
) {
  set_time_limit(120s)
  var game = Game.new(Book.new(), 1), left = List<Term>()
  for step in [Step.finish(0)] + steps.first_items(20) {
    for move in moves_for(step) { play_against_put_back_model(edit game, edit left, move) }
    match step {
      :open(number) => {
        game.open(number)
        left.clear()
      }
      :drop(number) => {
        if number == game.app.class_number and game.app.has_unfinished_term() { left.clear() }
        game.drop_term(number)
      }
      :restart => {
        game = Game.new(Book.from_bytes(game.book.to_bytes()), game.app.class_number)
        left.clear()
      }
      else => {}
    }

    for day in 1..=13 {
      expect game.app.remembered.get(day) == last_circles(left, day)
    }
  }

  expect Book.from_bytes(game.book.to_bytes()) == game.book
}
