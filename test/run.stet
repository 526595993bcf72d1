// Plays the built program, PROGRAM, on a terminal of its own.
import exec
import settings
import tasks
import extra/tui
import /src/book { Book }
import /src/shelf
import /src/term { Seats }

// `screen` is a terminal emulator, on which the program's output is played.
type Running { child: exec.Child, screen: tui.Pane }

fn start() -> Running {
  program = settings.program("PROGRAM") else panic("PROGRAM isn't set")
  options = exec.Start {
    input: :terminal,
    output: :terminal,
    error: :terminal,
    rows: 24,
    columns: 80,
    settings: [exec.EnvVar { name: "XDG_DATA_HOME", value: "data" }],  // Not the real book.
    input_permit: exec.any_input(),
  }

  :started(child) = exec.start(program, options) else panic("it didn't start")
  Running { child, screen: tui.Pane.new(80, 24, 0) }
}

// Types the keys, and waits until the screen shows `text`.
fn Running.press(edit self, keys: Str, text: Str) {
  terminal = Exec.stream(@child, :input) else panic("it has no terminal")
  terminal.add(keys.bytes)
  while not @screen.frame(0).text().contains(text) {
    output = tasks.limit_waits(60s, () => terminal.next()) catch _ { none }
    _ = @screen.push(output else panic("it didn't show {text}, but {@screen.frame(0).text()}"))
  }
}

fn Running.wait_for_end(self) -> exec.StopResult {
  terminal = Exec.stream(@child, :input) else panic("it has no terminal")

  // Read to the end, since it can't end while the terminal's buffer is full.
  while tasks.limit_waits(10s, () => terminal.next()) is not none {}
  exec.wait_for_end(@child)
}

fn Running.quit(edit self) {
  @press("q", "")
  if not @wait_for_end() is :exited(0) { panic("it didn't end cleanly") }
}

// The game is killed each morning, and takes the term up again.
fn play_a_term() {
  var game = start()
  game.press("", "to the classroom")
  game.press("\r", "Day 1 of 12")
  for day in 2..=12 {
    game.press("st", "Day {day} of 12")
    _ = Exec.signal(game.child, :kill, false)
    _ = game.wait_for_end()
    game = start()
    game.press("", "Day {day} of 12")
  }

  var second = start()
  second.press("", "is in use by another game")
  if not second.wait_for_end() is :exited(1) { panic("a second game didn't exit with 1") }

  game.press("st", "You matched the substitute")
  game.press("", "New best for this class")
  game.press("u".repeat(12), "Day 1 of 12")
  game.press("t", "p: remembered circles")
  game.press("pt".repeat(11), "You matched the substitute")
  game.quit()
}

// Every class that can come up at random is on its last day.
fn play_with_a_full_book() {
  nobody: Seats = [none; 12]
  var book = Book.new()
  for number in 1..=9999 { book.keep_term(number, 21, List.filled(12, nobody)) }
  with shelf.FolderLock = shelf.HeldLock.new(), shelf.OwnBook = shelf.OwnBytes.new() {
    _ = shelf.open("data/one-teacher")
    shelf.save("data/one-teacher", book)
  }

  var game = start()
  game.press("", "Class 9999")
  game.press("sut", "p: remembered circles")
  game.press("pt", "End-of-term report")
  game.press("b", "Rows 1 to 18 of 9999")
  game.press("jdy", "Rows 1 to 18 of 9998")
  game.quit()
}

fn main() {
  play_a_term()
  play_with_a_full_book()
}
