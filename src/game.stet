// All that the interface holds: the term that's open, and the book, which follows every move in it.
import ./app { App }
import ./book { Book, Outcome, changes_only, displaces, keeps_bests }
import ./class
import ./score

pub type Page = term | guide | book | drop_question

pub type Move =
  | move_cursor(columns: Int, rows: Int)
  | choose_next_leader
  | seat
  | unseat
  | seat_the_rest
  | put_back
  | teach
  | undo_day

pub type Game {
  pub readonly app: App,
  pub readonly book: Book,
  // How many times the book has changed since the game began.
  pub readonly changes: Int = 0,
  // Whether the term that's at its report became its class's best.
  pub readonly is_new_best: Bool = false,
  // The row that's chosen on the book's page.
  pub readonly chosen_row: Size = 0,
  // False if the last save failed.
  pub is_saved: Bool = true,
  pub page: Page = :term,
  pub is_confirming_quit: Bool = false,
}
  // The book always has the term that's open, exactly as it stands.
  claim @book.days(@app.class_number) == @app.diary()

  // Nobody is seated at the report.
  claim not (@app.term.is_over() and @app.term.has_circles())

  // Whatever changes the book is counted, and so is saved.
  claim every method { identical(@book, old @book) or @changes > old @changes }
  claim every method { keeps_bests(old @book, @book) }

  // Only looking at a class changes nothing.
  claim every method except [play, drop_term] { identical(@book, old @book) }

pub fn Game.new(take book: Book, class_number: Int?) -> Game {
  number = class_number else book.latest_unfinished() else class.random_number()
  Game {
    app: take_up(book, number),
    page: if book.entries.is_empty() { :guide } else { :term },
    book,
  }
}

fn take_up(book: Book, class_number: Int) -> App {
  claim result.class_number == class_number and result.diary() == book.days(class_number)
  claim result.term.pupils_at_start == class.deal(class_number) and result.remembered.is_empty()

  days = book.days(class_number) else return App.new(class_number)
  App.resume(class_number, days) catch _ { panic("the book holds only terms that the rules allow") }
}

// Takes up this class's unfinished term, or else begins day 1.
pub fn Game.open(edit self, class_number: Int) {
  claim @app.class_number == class_number and @app.remembered.is_empty()

  @app = take_up(@book, class_number)
  @page = :term
}

pub fn Game.play(edit self, move: Move) {
  proved require move is :undo_day or not @app.term.is_over()

  claim @app.class_number == (old @app).class_number
  claim changes_only(old @book, @book, @app.class_number)
  claim move is :teach or not @app.term.is_over()

  // A term becomes the best exactly when it reaches the report, and is the first or is better.
  claim {
    earlier = (old @book).best(@app.class_number)
    if @app.term.is_over() {
      @is_new_best == displaces(outcome_of(@app), earlier)
        and @book.best(@app.class_number) == if @is_new_best { outcome_of(@app) } else { earlier }
    } else {
      @book.best(@app.class_number) == earlier
    }
  }

  match move {
    :move_cursor(columns, rows) => @app.move_cursor(columns, rows)
    :choose_next_leader => @app.choose_next_leader()
    :seat => @app.seat()
    :unseat => @app.unseat()
    :seat_the_rest => @app.seat_the_rest()
    :put_back => @app.put_back()
    :teach => @app.teach()
    :undo_day => @app.undo_day()
  }

  days = @app.diary()
  if @app.term.is_over() {
    @is_new_best = @book.finish_term(@app.class_number, @app.score_to_beat, outcome_of(@app))
    @changes += 1
  } else if days != @book.days(@app.class_number) {
    @book.keep_term(@app.class_number, @app.score_to_beat, days)
    @changes += 1
  }
}

fn outcome_of(app: App) -> Outcome {
  claim result.score == score.of(app.term)
  claim result.left_behind
    == class.register.count(pupil => score.gains(app.term)[pupil] < app.floor)

  Outcome {
    score: score.of(app.term),
    left_behind: score.under_floor(score.gains(app.term), app.floor).size,
  }
}

pub fn Game.show_book(edit self) {
  @page = :book
  @chosen_row = 0
}

// Returns none if the book is empty.
pub fn Game.chosen_class(self) -> Int? { @book.classes().get(@chosen_row) }

// The choice stops at each end of the list.
pub fn Game.choose_row(edit self, row: Int) {
  @chosen_row = row.clamp(0, max(@book.entries.size - 1, 0))
}

// Drops this class's unfinished term, if it has one.
pub fn Game.drop_term(edit self, class_number: Int) {
  claim @book.days(class_number) is none
  claim @book.best(class_number) == (old @book).best(class_number)
  claim changes_only(old @book, @book, class_number)
  claim class_number == (old @app).class_number or @app == old @app
  claim if class_number == @app.class_number and (old @app).has_unfinished_term() {
    @app.remembered.is_empty()
  }

  if @book.days(class_number) is none { return }
  @book.keep_term(class_number, @book.entries[class_number].score_to_beat, none)
  @changes += 1
  if class_number == @app.class_number { @app = App.new(class_number) }

  // If the class has a best, its row has moved to the top, and the choice follows it.
  @choose_row(@book.classes().find(class_number) else @chosen_row)
}
