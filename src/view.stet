// Which screen is shown, and what each key does there.
import extra/term_ui as ui
import extra/tui { Frame }
import ./app { App }
import ./class
import ./game { Game }
import ./guide
import ./ink
import ./morning
import ./report

const guide_keys = [("Enter", "to the classroom"), ("q", "quit")]
const report_keys = [("r", "same class again"), ("n", "new class"), ("u", "undo"), ("q", "quit")]

const morning_keys = [
  ("Enter", "seat"),
  ("Tab", "who"),
  ("x", "free"),
  ("s", "seat rest"),
  ("t", "teach"),
  ("u", "undo day"),
  ("?", "help"),
  ("q", "quit"),
]

const quit_question = "Quit and lose this term? (y/n)"

// This runs again after every key, so change the state only inside a handler, such as
// `if ui.is_pressed(…)`.
pub fn show(edit game: Game) {
  // No key begins another term while this one is still being played.
  claim if not (old game).app.term.is_over() { App.new never called }

  var has_room = false
  ui.with_size((columns, rows) => {
    has_room = columns >= ink.columns and rows >= ink.rows
    if has_room {
      ui.canvas((edit frame) => draw_centered(edit frame, game))
    } else {
      show_small_notice(game)
    }
  })

  if game.is_confirming_quit {
    handle_quitting_keys(edit game)
    return
  }

  // The game waits while the player can't see it.
  if has_room { handle_keys(edit game) }
  if is_typed('q') {
    if game.app.has_unfinished_term() { game.is_confirming_quit = true } else { ui.quit() }
  }
}

fn is_typed(letter: Char) -> Bool { ui.is_pressed(:char(letter)) }

// Some terminals send Ctrl-H for this key.
fn is_backspace_pressed() -> Bool {
  ui.is_pressed(:backspace) or ui.is_pressed(:char('h'), mods: :ctrl)
}

fn handle_quitting_keys(edit game: Game) {
  if is_typed('y') { ui.quit() }
  if is_typed('n') or ui.is_pressed(:escape) { game.is_confirming_quit = false }
}

fn handle_keys(edit game: Game) {
  if game.page is :guide {
    handle_guide_keys(edit game)
  } else {
    if game.app.term.is_over() {
      handle_report_keys(edit game)
    } else {
      handle_morning_keys(edit game)
    }

    if is_typed('u') { game.play(:undo_day) }
    if is_typed('?') { game.page = :guide }
  }
}

fn handle_guide_keys(edit game: Game) {
  if ui.is_pressed(:enter) or ui.is_pressed(:escape) or is_typed(' ') or is_typed('?') {
    game.page = :term
  }
}

fn handle_morning_keys(edit game: Game) {
  proved require not game.app.term.is_over()

  if ui.is_pressed(:left) or is_typed('h') { game.play(:move_cursor(-1, 0)) }
  if ui.is_pressed(:right) or is_typed('l') { game.play(:move_cursor(1, 0)) }
  if ui.is_pressed(:up) or is_typed('k') { game.play(:move_cursor(0, -1)) }
  if ui.is_pressed(:down) or is_typed('j') { game.play(:move_cursor(0, 1)) }
  if ui.is_pressed(:tab) { game.play(:choose_next_leader) }
  if ui.is_pressed(:enter) or is_typed(' ') { game.play(:seat) }
  if is_backspace_pressed() or is_typed('x') { game.play(:unseat) }
  if is_typed('s') { game.play(:seat_the_rest) }
  if is_typed('t') { game.play(:teach) }
}

fn handle_report_keys(edit game: Game) {
  if is_typed('r') { game.open(game.app.class_number) }
  if is_typed('n') { game.open(class.random_number()) }
}

fn show_small_notice(game: Game) {
  if game.is_confirming_quit {
    ui.text(quit_question, style: ink.bad)
  } else {
    ui.text("Enlarge the terminal\nto {ink.columns} by {ink.rows}.", style: ink.strong)
    ui.text("q quits.", style: ink.faint)
  }
}

fn draw_centered(edit frame: Frame, game: Game) {
  var page = Frame.new((ink.columns, ink.rows))
  draw_page(edit page, game)
  frame.put_frame((frame.columns - ink.columns) / 2, (frame.rows - ink.rows) / 2, page)
}

fn draw_page(edit page: Frame, game: Game) {
  if game.page is :guide {
    guide.draw(edit page)
    draw_keys(edit page, guide_keys)
  } else if game.app.term.is_over() {
    report.draw(edit page, game)
    draw_keys(edit page, report_keys)
  } else {
    morning.draw(edit page, game.app)
    draw_keys(edit page, morning_keys)
  }

  if game.is_confirming_quit {
    page.put(1, ink.rows - 1, quit_question.pad_end(ink.columns), ink.bad)
  }
}

fn draw_keys(edit page: Frame, keys: [(Str, Str)]) {
  page.put(0, ink.rows - 1, "", ink.plain)
  for (key, action) in keys {
    page.append(" {key}", ink.strong)
    page.append(" {action} ", ink.faint)
  }
}
