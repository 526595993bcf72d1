// Which screen is shown, and what each key does there.
import extra/term_ui as ui
import extra/tui { Frame }
import ./app { App }
import ./class
import ./guide
import ./ink
import ./morning
import ./report

const guide_keys = [("Enter", "to the classroom"), ("q", "quit")]
const report_keys = [("r", "same class again"), ("n", "new class"), ("u", "undo"), ("q", "quit")]

const morning_keys = [
  ("Enter", "seat"),
  ("Tab", "who"),
  ("x", "free"),
  ("s", "seat rest"),
  ("t", "teach"),
  ("u", "undo day"),
  ("?", "help"),
  ("q", "quit"),
]

const quit_question = "Quit and lose this term? (y/n)"

// This runs again after every key, so change the state only inside a handler, such as
// `if ui.is_pressed(…)`.
pub fn show(edit app: App) {
  // No key begins another term while this one is still being played.
  claim if not (old app).term.is_over() { App.new never called }

  var has_room = false
  ui.with_size((columns, rows) => {
    has_room = columns >= ink.columns and rows >= ink.rows
    if has_room {
      ui.canvas((edit frame) => draw_centered(edit frame, app))
    } else {
      show_small_notice(app)
    }
  })

  if app.is_confirming_quit {
    handle_quitting_keys(edit app)
    return
  }

  // The game waits while the player can't see it.
  if has_room { handle_keys(edit app) }
  if is_typed('q') {
    if app.has_unfinished_term() { app.is_confirming_quit = true } else { ui.quit() }
  }
}

fn is_typed(letter: Char) -> Bool { ui.is_pressed(:char(letter)) }

// Some terminals send Ctrl-H for this key.
fn is_backspace_pressed() -> Bool {
  ui.is_pressed(:backspace) or ui.is_pressed(:char('h'), mods: :ctrl)
}

fn handle_quitting_keys(edit app: App) {
  if is_typed('y') { ui.quit() }
  if is_typed('n') or ui.is_pressed(:escape) { app.is_confirming_quit = false }
}

fn handle_keys(edit app: App) {
  if app.is_guide_open {
    handle_guide_keys(edit app)
  } else {
    if app.term.is_over() { handle_report_keys(edit app) } else { handle_morning_keys(edit app) }
    if is_typed('u') { app.undo_day() }
    if is_typed('?') { app.is_guide_open = true }
  }
}

fn handle_guide_keys(edit app: App) {
  if ui.is_pressed(:enter) or ui.is_pressed(:escape) or is_typed(' ') or is_typed('?') {
    app.is_guide_open = false
  }
}

fn handle_morning_keys(edit app: App) {
  proved require not app.term.is_over()

  if ui.is_pressed(:left) or is_typed('h') { app.move_cursor(-1, 0) }
  if ui.is_pressed(:right) or is_typed('l') { app.move_cursor(1, 0) }
  if ui.is_pressed(:up) or is_typed('k') { app.move_cursor(0, -1) }
  if ui.is_pressed(:down) or is_typed('j') { app.move_cursor(0, 1) }
  if ui.is_pressed(:tab) { app.choose_next_leader() }
  if ui.is_pressed(:enter) or is_typed(' ') { app.seat() }
  if is_backspace_pressed() or is_typed('x') { app.unseat() }
  if is_typed('s') { app.seat_the_rest() }
  if is_typed('t') { app.teach() }
}

fn handle_report_keys(edit app: App) {
  if is_typed('r') { app = App.new(app.class_number) }
  if is_typed('n') { app = App.new(class.random_number()) }
}

fn show_small_notice(app: App) {
  if app.is_confirming_quit {
    ui.text(quit_question, style: ink.bad)
  } else {
    ui.text("Enlarge the terminal\nto {ink.columns} by {ink.rows}.", style: ink.strong)
    ui.text("q quits.", style: ink.faint)
  }
}

fn draw_centered(edit frame: Frame, app: App) {
  var page = Frame.new((ink.columns, ink.rows))
  draw_page(edit page, app)
  frame.put_frame((frame.columns - ink.columns) / 2, (frame.rows - ink.rows) / 2, page)
}

fn draw_page(edit page: Frame, app: App) {
  if app.is_guide_open {
    guide.draw(edit page)
    draw_keys(edit page, guide_keys)
  } else if app.term.is_over() {
    report.draw(edit page, app)
    draw_keys(edit page, report_keys)
  } else {
    morning.draw(edit page, app)
    draw_keys(edit page, morning_keys)
  }

  if app.is_confirming_quit {
    page.put(1, ink.rows - 1, quit_question.pad_end(ink.columns), ink.bad)
  }
}

fn draw_keys(edit page: Frame, keys: [(Str, Str)]) {
  page.put(0, ink.rows - 1, "", ink.plain)
  for (key, action) in keys {
    page.append(" {key}", ink.strong)
    page.append(" {action} ", ink.faint)
  }
}
