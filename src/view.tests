// A Session runs the view with no terminal.
import ./classroom { sample_class }
import ./term { Term }

fn sample_app() -> App { App { class_number: 1, term: Term.new(sample_class()) } }

fn press(edit app: App, keys: Str, size: (Int, Int) = (80, 24)) -> Frame {
  var session = ui.Session.new(size)
  session.send_keys(keys)
  session.render((edit provider) => with ui.View = edit provider { show(edit app) })
}

// Returns the text on the screen after these keys, with each run of spaces cut to one.
fn screen_after(keys: Str) -> Text {
  var app = sample_app()
  press(edit app, keys).text().lines().map(line => line.words().list().join(" ")).join("\n")
}

test "the register shows each child's age, languages, market day, skills and gain" {
  screen = screen_after("")
  expect screen.contains("Day 1 of 12") and screen.contains("Score 0")
  expect screen.contains("▸Rosa 9 Q 3 3 ○ · ○ · · · · · 0◂")
  expect screen.contains("Tupaq 8 Q 3 ★ ○") and screen.contains("Nina 6 AS 3 ○ ·")
  expect screen.contains("Inti 6 Q away")
}

test "every absence of the term is on the screen on the first morning" (number: Int) {
  var app = App.new(number)
  screen = press(edit app, "").text()
  for pupil, child in app.term.pupils {
    row = screen.lines()[3 + pupil]
    expect row.contains(child.name) and child.market_day > 1
    expect row.char_list()[15..19] == "{child.market_day}".pad_start(4).char_list()
  }
}

test "the arrows and hjkl move the cursor, which wraps around" {
  var app = sample_app()
  expect ui.highlighted_text(press(edit app, each("j", "\x1b[B"))).contains("★")
  _ = press(edit app, each("kkhhl", "\x1b[A\x1b[A\x1b[D\x1b[D\x1b[C"))
  expect app.pupil == 11 and app.skill == :accounts
}

test "a terminal that's too small says so" {
  var app = sample_app()
  expect press(edit app, "", each((79, 24), (80, 23))).text().contains("80 by 24")
}
