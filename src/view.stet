// Which screen is shown, and what each key does there.
import extra/term_ui as ui
import extra/tui { Frame }
import ./app { App }
import ./class
import ./game { Game }
import ./guide
import ./ink
import ./listing
import ./morning
import ./report

const guide_keys = [("Enter", "to the classroom"), ("q", "quit")]

const report_keys = [
  ("r", "same class again"),
  ("n", "new class"),
  ("u", "undo"),
  ("b", "book"),
  ("q", "quit"),
]

const book_keys = [
  ("↑↓", "choose"),
  ("Enter", "open"),
  ("n", "new class"),
  ("d", "drop term"),
  ("b", "back"),
  ("q", "quit"),
]

const morning_keys = [
  ("Enter", "seat"),
  ("Tab", "who"),
  ("x", "free"),
  ("s", "fill"),
  ("t", "teach"),
  ("u", "undo"),
  ("b", "book"),
  ("?", "help"),
  ("q", "quit"),
]

const quit_question = "Quit and lose the unsaved changes? (y/n)"
const unsaved_notice = "Not saved"

// This runs again after every key, so change the state only inside a handler, such as
// `if ui.is_pressed(…)`.
pub fn show(edit game: Game) {
  // Away from the book's page, no key begins another term while this one is still being played.
  claim if not (old game).app.term.is_over() and (old game).page is :term | :guide {
    App.new never called
  }

  var has_room = false
  ui.with_size((columns, rows) => {
    has_room = columns >= ink.columns and rows >= ink.rows
    if has_room {
      ui.canvas((edit frame) => draw_centered(edit frame, game))
    } else {
      show_small_notice(game)
    }
  })

  if game.is_confirming_quit {
    handle_quitting_keys(edit game)
    return
  }

  // The game waits while the player can't see it.
  if has_room { handle_keys(edit game) }
  if is_typed('q') {
    if game.is_saved { ui.quit() } else { game.is_confirming_quit = true }
  }
}

fn is_typed(letter: Char) -> Bool { ui.is_pressed(:char(letter)) }

// Some terminals send Ctrl-H for this key.
fn is_backspace_pressed() -> Bool {
  ui.is_pressed(:backspace) or ui.is_pressed(:char('h'), mods: :ctrl)
}

fn handle_quitting_keys(edit game: Game) {
  if is_typed('y') { ui.quit() }
  if is_typed('n') or ui.is_pressed(:escape) { game.is_confirming_quit = false }
}

fn handle_keys(edit game: Game) {
  match game.page {
    :term => handle_term_keys(edit game)
    :guide => handle_guide_keys(edit game)
    :book => handle_book_keys(edit game)
    :drop_question => handle_dropping_keys(edit game)
  }
}

fn handle_term_keys(edit game: Game) {
  if game.app.term.is_over() {
    handle_report_keys(edit game)
  } else {
    handle_morning_keys(edit game)
  }

  if is_typed('u') { game.play(:undo_day) }
  if is_typed('b') { game.show_book() }
  if is_typed('?') { game.page = :guide }
}

fn handle_guide_keys(edit game: Game) {
  if ui.is_pressed(:enter) or ui.is_pressed(:escape) or is_typed(' ') or is_typed('?') {
    game.page = :term
  }
}

fn handle_morning_keys(edit game: Game) {
  proved require not game.app.term.is_over()

  if ui.is_pressed(:left) or is_typed('h') { game.play(:move_cursor(-1, 0)) }
  if ui.is_pressed(:right) or is_typed('l') { game.play(:move_cursor(1, 0)) }
  if ui.is_pressed(:up) or is_typed('k') { game.play(:move_cursor(0, -1)) }
  if ui.is_pressed(:down) or is_typed('j') { game.play(:move_cursor(0, 1)) }
  if ui.is_pressed(:tab) { game.play(:choose_next_leader) }
  if ui.is_pressed(:enter) or is_typed(' ') { game.play(:seat) }
  if is_backspace_pressed() or is_typed('x') { game.play(:unseat) }
  if is_typed('s') { game.play(:seat_the_rest) }
  if is_typed('p') { game.play(:put_back) }
  if is_typed('t') { game.play(:teach) }
}

fn handle_report_keys(edit game: Game) {
  if is_typed('r') { game.open(game.app.class_number) }
  if is_typed('n') { game.open(class.random_number()) }
}

fn handle_book_keys(edit game: Game) {
  if ui.is_pressed(:up) or is_typed('k') { game.choose_row(game.chosen_row - 1) }
  if ui.is_pressed(:down) or is_typed('j') { game.choose_row(game.chosen_row + 1) }
  if game.chosen_class() is some(number) {
    if ui.is_pressed(:enter) { game.open(number) }
    if game.book.days(number) is not none and is_typed('d') { game.page = :drop_question }
  }

  if is_typed('n') { game.open(class.random_number()) }
  if is_typed('b') or ui.is_pressed(:escape) { game.page = :term }
}

fn handle_dropping_keys(edit game: Game) {
  if is_typed('y') {
    game.drop_term(class_to_drop(game))
    game.page = :book
  }

  if is_typed('n') or ui.is_pressed(:escape) { game.page = :book }
}

fn class_to_drop(game: Game) -> Int {
  game.chosen_class() else panic("d asks only if a class is chosen")
}

fn show_small_notice(game: Game) {
  if not game.is_saved { ui.text(unsaved_notice, style: ink.bad) }
  if game.is_confirming_quit {
    ui.text(quit_question, style: ink.bad)
  } else {
    ui.text("Enlarge the terminal\nto {ink.columns} by {ink.rows}.", style: ink.strong)
    ui.text("q quits.", style: ink.faint)
  }
}

fn draw_centered(edit frame: Frame, game: Game) {
  var page = Frame.new((ink.columns, ink.rows))
  draw_page(edit page, game)
  frame.put_frame((frame.columns - ink.columns) / 2, (frame.rows - ink.rows) / 2, page)
}

fn draw_page(edit page: Frame, game: Game) {
  match game.page {
    :term if game.app.term.is_over() => {
      report.draw(edit page, game)
      draw_keys(edit page, report_keys)
    }
    :term => {
      morning.draw(edit page, game.app)
      draw_keys(edit page, morning_keys)
    }
    :guide => {
      guide.draw(edit page)
      draw_keys(edit page, guide_keys)
    }
    :book => {
      listing.draw(edit page, game)
      draw_keys(edit page, book_keys)
    }
    :drop_question => {
      listing.draw(edit page, game)
      draw_question(edit page, "Drop the unfinished term of class {class_to_drop(game)}? (y/n)")
    }
  }

  // Every page leaves this corner free.
  if not game.is_saved {
    page.put(ink.columns - unsaved_notice.size - 1, ink.rows - 2, unsaved_notice, ink.bad)
  }

  if game.is_confirming_quit { draw_question(edit page, quit_question) }
}

fn draw_question(edit page: Frame, question: Str) {
  page.put(1, ink.rows - 1, question.pad_end(ink.columns), ink.bad)
}

fn draw_keys(edit page: Frame, keys: [(Str, Str)]) {
  page.put(0, ink.rows - 1, "", ink.plain)
  for (key, action) in keys {
    page.append(" {key}", ink.strong)
    page.append(" {action} ", ink.faint)
  }
}
