import ./classroom {
  circle_rows, columns_of, keys_to, new_game, play, render, says_not_saved, screen_after,
}
import ./game { sample_game }
import ./score

test "the register shows each child's age, languages, market day, skills and gain" {
  screen = screen_after("")
  expect screen.contains("Day 1 of 12") and screen.contains("Score 0")
  expect screen.contains("▸Rosa 9 Q 7 3 ○ · ○ · · · · · 0◂")
  expect screen.contains("Tupaq 8 Q 7 ★ ○") and screen.contains("Nina 6 AS 7 ○ ·")
  expect screen.contains("Inti 6 Q 3 3") and screen_after("tt").contains("Inti 6 Q away")
}

test "every absence of the term is on the screen on the first morning" (number: Int) {
  var game = new_game(number)
  screen = play(edit game, "").text()
  for pupil, child in game.app.term.pupils {
    row = screen.lines()[3 + pupil]
    expect row.contains(child.name) and child.market_day > 1
    expect row.char_list()[15..19] == "{child.market_day}".pad_start(4).char_list()
  }
}

test "the arrows and hjkl move the cursor, which wraps around" {
  var game = sample_game()
  expect ui.highlighted_text(play(edit game, each("j", "\x1b[B"))).contains("★")
  screen = play(edit game, each("kkhhl", "\x1b[A\x1b[A\x1b[D\x1b[D\x1b[C")).text()
  expect game.app.pupil == 11 and game.app.skill == :accounts
  expect screen.lines()[3..15].find_where(row => row.starts_with("▸")) == 11
}

test "a terminal that's too small says so" {
  var game = sample_game()
  expect play(edit game, "", each((79, 24), (80, 23))).text().contains("80 by 24")
}

test "the game waits while the terminal is too small to show it" {
  var game = sample_game()
  _ = play(edit game, each("\r", "s", "t"), (100, 15))
  expect game == sample_game()
}

test "the keys work again as soon as the terminal is large enough" {
  var game = sample_game(), session = ui.Session.new((100, 15))
  session.send_keys("ttt")
  _ = render(edit session, edit game)
  session.resize((80, 24))
  session.send_keys("t")
  expect render(edit session, edit game).text().contains("Day 2 of 12")
}

test "q's question shows in a terminal that's too small for the game" {
  var game = unsaved_game("t")
  expect says_not_saved(play(edit game, "", (100, 15)))
  expect play(edit game, "q", (100, 15)).text().contains("Quit and lose the unsaved changes? (y/n)")
}

test "the panel says who can give a lesson, and why the others can't" {
  expect screen_after("ttk")
    .contains("Learn from: [Teacher] Rosa Tupaq\nNot from: Inti (at the market)")
  expect screen_after("jjj").contains(
    "Nobody can give this lesson now.\nNot from: Teacher, Rosa, Tupaq, Inti (no shared language)"
  )
  expect screen_after("hh").contains("Rosa · Maps · needs Reading, Counting, Sums")
  expect screen_after("ttjjjj").contains("Inti is at the market.")
}

test "Enter or Space nests a learner under the leader that Tab chose" {
  seat = each("\r", " ")
  keys = "jj{seat}kkk\t{seat}"
  var game = sample_game()
  expect circle_rows(play(edit game, keys))[..5]
    == ["Teacher: Letters", " └ Nina", "Rosa: Letters", " └ Kusi", "Tupaq: alone"]
  screen = screen_after(keys)
  expect screen.contains("Rosa 9 Q 7 <3>") and screen.contains("Nina 6 AS 7 (○)")
}

test "a circle that's already open is offered first, until it's full" {
  expect screen_after("k\t\rk").contains("Learn from: [Rosa] Teacher Tupaq")
  expect screen_after("k\t\rk\rk").contains("Not from: Rosa (circle full)")
}

test "Tab wraps around, and moving the cursor forgets it" {
  expect screen_after(each("k\t\t\t\t", "k\tkj")) == screen_after("k")
}

test "x takes a lesson back, and a lesson that nobody can give changes nothing" {
  expect screen_after("k\r" + each("x", "\x7f", "\x08")) == screen_after("k")
  expect screen_after("k\t\rjx") == screen_after("")
  expect screen_after("jjj\t\r") == screen_after("jjj")
}

test "each key that isn't a letter makes its move, in every form that terminals send it" {
  (key, forms): (Str, List<Str>) = each(
    ("k", ["\x1b[A", "\x1bOA"]),
    ("j", ["\x1b[B", "\x1bOB"]),
    ("l", ["\x1b[C", "\x1bOC"]),
    ("h", ["\x1b[D", "\x1bOD"]),
    (" ", ["\r"]),
    ("x", ["\x7f", "\x08"]),
  )

  // A seated child has another leader highlighted, so that each of these keys has work to do.
  seated = "k\r\t"
  expect screen_after(seated + key) != screen_after(seated)
  for form in forms {
    expect screen_after(seated + form) == screen_after(seated + key)
  }
}

test "t teaches the day, and the next morning tells what came of it" {
  screen = screen_after("jj\rkkk\t\rt")
  expect screen.contains("Day 2 of 12") and screen.contains("Teacher: free")
  expect screen.contains("Rosa 9 Q 7 ★") and screen.contains("Nina 6 AS 7 3 ○")
  expect screen.contains("Yesterday: 2 skills learned, 1 made permanent, 0 forgotten.")
  expect screen_after("ttt").contains("Yesterday: 0 skills learned, 0 made permanent, 2 forgotten.")
}

test "a skill that will be lost tonight is flagged until a lesson saves it" {
  expect screen_after("tt").contains("Rosa 9 Q 7 !1!")
  expect screen_after("tt").contains("Inti 6 Q away !1!")
  expect screen_after("tt").contains("Score 0 → -2")
  expect screen_after("ttl\r").contains("Rosa 9 Q 7 1 (○)")
}

test "the next market is announced each morning" {
  var game = new_game(1)
  names =
    game.app.term.pupils.filter(child => child.market_day == 7).map(child => child.name).join(", ")
  expect play(edit game, "ttt").text().contains("Away at the market on day 7: {names}.")
  expect play(edit game, "tt").text().contains("Away at the market tomorrow: {names}.")
  expect play(edit game, "t").text().contains("Away at the market today: {names}.")
  expect play(edit game, "ttttt").text().contains("No more markets this term.")
}

test "each morning, the header, the register, the circles and the notice agree on who's away" {
  var game = new_game(each(1, 2, 3))
  announced = copy game.app.term.pupils
  for day in 1..=12 {
    screen = play(edit game, if day == 1 { "" } else { "st" }).text()
    lines = screen.lines()
    marks = "●●▲●●●▲●●●▲●".char_list()[..day] + "··△···△···△·".char_list()[day..]
    expect lines[0].char_list()[45..57] == marks
    for pupil, child in announced {
      days_off = child.market_day - day
      absence = if days_off == 0 {
        "away"
      } else if days_off > 0 {
        "{child.market_day}"
      } else {
        ""
      }

      expect lines[3 + pupil].char_list()[15..19] == absence.pad_start(4).char_list()
      expect screen.contains("{child.name}: at market") == (days_off == 0)
      expect lines[22].contains(child.name) == (0 <= days_off < 4)
    }
  }
}

test "u goes back to yesterday's circles, but not before the first day" {
  expect screen_after("k\rtu") == screen_after("k\r")
  expect screen_after("u") == screen_after("")
  expect screen_after("t".repeat(12) + "u") == screen_after("t".repeat(11))
}

test "the floor shows beside the score to beat on every morning, and in the report" {
  (number, floor, to_beat) = each((7, 6, 21), (752, 3, 13), (2, 6, 21), (5, 7, 22))
  var game = new_game(number)
  for keys in uneven_term {
    expect play(edit game, keys).text().lines()[1].contains("Floor +{floor}   To beat {to_beat}")
    _ = play(edit game, "tut")
  }

  expect play(edit game, "")
    .text()
    .contains("scores {to_beat} with this class. The floor is a gain of +{floor}.")
}

fn quits_after(take game: Game, keys: Str) -> Bool {
  var session = ui.Session.new((80, 24))
  session.send_keys(keys)
  _ = render(edit session, edit game)
  session.has_quit()
}

// Returns the game after these keys, with a book that couldn't be saved.
fn unsaved_game(keys: Str) -> Game {
  var game = new_game(7)
  _ = play(edit game, keys)
  game.is_saved = false
  game
}

const keys_to_each_page: List<Text> = ["s", "t?", "tb", "tbd", "t".repeat(12)]

test "q doesn't ask while the book can be saved" {
  expect quits_after(new_game(7), each(keys_to_each_page) + "q")
}

test "while the book isn't saved, every page says so, and q asks first" {
  var game = unsaved_game(each(keys_to_each_page))
  page = play(edit game, "").text()
  expect page.lines()[22].ends_with("  Not saved")
  expect quits_after(game, "qy") and not quits_after(game, "q") and not quits_after(game, "qny")
  expect play(edit game, "qt").text().contains("Quit and lose the unsaved changes? (y/n)")
  expect play(edit game, each("n", "\x1b")).text() == page
}

// A Session doesn't hide a panic as the real loop does, so this would find one.
test "any keys keep one past morning for each day, and highlight a leader who is on offer" (
  number: Int,
  choices: List<u8>,
) {
  set_time_limit(120s)
  var game = new_game(number), session = ui.Session.new((80, 24))
  _ = render(edit session, edit game)
  for choice in choices {
    events = session.active_events()
    session.send_event(events[choice % events.size])
    _ = render(edit session, edit game)
    app = game.app
    expect app.past.size == app.term.day - 1
    expect app.choice == 0 or app.choice < app.leaders().size
  }
}

table Window | size: (Int, Int) {
  exact      | (80, 24)
  large      | (120, 40)
  narrow     | (79, 24)
  short      | (80, 23)
  tiny       | (12, 8)
}

type Step = key(u8) | resize(Window)

test "in any window, a key's effect can be seen, and work is lost only after a visible question" (
  window: Window,
  steps: List<Step>,
) {
  set_time_limit(120s)
  var game = new_game(1), session = ui.Session.new(window.size)
  _ = play(edit game, each("?", "\r", "t".repeat(12)))
  game.is_saved = each(true, false)
  var screen = render(edit session, edit game).text()
  for step in steps.first_items(30) {
    (game_before, screen_before) = (game, screen)
    events = session.active_events()
    match step {
      :key(choice) => session.send_event(events[choice % events.size])
      :resize(other) => session.resize(other.size)
    }

    frame = render(edit session, edit game)
    screen = frame.text()
    expect says_not_saved(frame) != game.is_saved
    if session.has_quit() {
      expect game.is_saved or screen_before.contains("(y/n)")
      return
    }

    expect game == game_before or screen != screen_before
  }
}

test "the panel says who is waiting for a skill that the child has" {
  expect screen_after("j").contains("Tupaq is already sure of it.\nCould pass it on to: Kusi,")
  expect not screen_after("k\t\t\rjj").contains("Could pass it on")
  expect screen_after("k\t\rj").contains("Rosa is leading a circle. Press x to break it up.")
}

test "a crowded panel still has all of its parts" {
  var game = new_game(23)
  screen = play(edit game, keys_to(game, "Inti") + "lll" + "st".repeat(6) + "s").text()
  panel = screen.lines()[17..21].map(line => line.trim()).join(" ")
  expect panel.contains("Nobody can give this lesson now. · Not from: Teacher, Lucho,")
  expect panel.contains("Wayra (at the market)") and panel.contains("Could pass it on to: Nina")
}

test "the first Enter of a term seats a child with the teacher" (number: Int) {
  var game = new_game(number)
  expect play(edit game, "\r").text().contains("Teacher: Letters")
}

// Adds up each pupil's points from the symbols in their row of the register.
fn points_shown(lines: [Str]) -> List<Int> {
  lines[3..15].map(line => columns_of(line, 20, 56).char_list().sum(symbol => match symbol {
    '★' => 2
    '1'..='3' => 1
    else => 0
  }))
}

fn gain_text(gain: Int, gains: [Int]) -> Text {
  sign = if gain > 0 { "+" } else { "" }
  mark = if gains.count(other => other < gain) < 3 { "◂" } else { "" }
  "{sign}{gain}{mark}"
}

// The keys for each morning of a term. The days with no circles let skills be forgotten.
const uneven_term = ["\r", "s", "sx", "", "", "", "s", "l\rs", "sjx", "s", "", "s"]

test "the gains, marks and scores on every screen follow from the skills in the register" {
  var game = new_game(each(1, 2, 3)), promised = 0
  at_start = points_shown(play(edit game, "").text().lines())
  for keys in uneven_term {
    screen = play(edit game, keys).text()
    lines = screen.lines()
    points = points_shown(lines)
    gains = List.filled_by(12, pupil => points[pupil] - at_start[pupil])
    expect lines[3..15].map(line => columns_of(line, 56, 60))
      == gains.map(gain => gain_text(gain, gains))

    header = columns_of(lines[0], 62, 80)
    (now, tonight) = header.cut_text(" → ")
    expect now == "Score {promised}" and gains.sorted()[..3].sum() == promised
    if tonight is some(number) { promised = number.to_int() else panic("a score is a number") }
    _ = play(edit game, "t")
  }

  report_text = play(edit game, "").text()
  shown = report_text.lines()[3..15].map(line => columns_of(line, 45, 49))
  final_gains = score.gains(game.app.term).map(gain => Int(gain))
  expect shown == final_gains.map(gain => gain_text(gain, final_gains))
  expect report_text.contains("Score {promised},") and final_gains.sorted()[..3].sum() == promised
}

test "the list of circles has every child once, and each learner under their own leader" {
  var game = new_game(each(1, 2, 3))
  for keys in uneven_term {
    circles = circle_rows(play(edit game, keys))
    for pupil, child in game.app.term.pupils {
      expect circles.count(line => line.contains(child.name)) == 1
      row = circles.find_where(line => line.contains(child.name)) else panic("it was just counted")
      expect circles[row].contains(":") == (game.app.term.seats[pupil] is none)
      if game.app.term.seats[pupil] is some(lesson) {
        expect circles[..row].last_where(line => line.contains(":"))
          == "{game.app.term.name(lesson.leader)}: {lesson.skill.title}"
      }
    }

    _ = play(edit game, "t")
  }
}
