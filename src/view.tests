import ./class { PupilId }
import ./classroom {
  best_line, book_rows, circle_rows, columns_of, keys_to, new_game, play, render, says_not_saved,
  screen_after, usual_term,
}
import ./game { sample_game }
import ./score
import ./skills
import ./substitute

test "the register shows each child's age, languages, market day, skills and gain" {
  screen = screen_after("")
  expect screen.contains("Day 1 of 12") and screen.contains("Score 0")
  expect screen.contains("▸Rosa 9 Q 7 3 ○ · ○ · · · · · 0◂")
  expect screen.contains("Tupaq 8 Q 7 ★ ○") and screen.contains("Nina 6 AS 7 ○ ·")
  expect screen.contains("Inti 6 Q 3 3") and screen_after("tt").contains("Inti 6 Q away")
}

test "every absence of the term is on the screen on the first morning" (number: Int) {
  var game = new_game(number)
  screen = play(edit game, "").text()
  for pupil, child in game.app.term.pupils {
    row = screen.lines()[3 + pupil]
    expect row.contains(child.name) and child.market_day > 1
    expect row.char_list()[15..19] == "{child.market_day}".pad_start(4).char_list()
  }
}

test "the arrows and hjkl move the cursor, which wraps around" {
  var game = sample_game()
  expect ui.highlighted_text(play(edit game, each("j", "\x1b[B"))).contains("★")
  screen = play(edit game, each("kkhhl", "\x1b[A\x1b[A\x1b[D\x1b[D\x1b[C")).text()
  expect game.app.pupil == 11 and game.app.skill == :accounts
  expect screen.lines()[3..15].find_where(row => row.starts_with("▸")) == 11
}

test "a terminal that's too small says so" {
  var game = sample_game()
  expect play(edit game, "", each((79, 24), (80, 23))).text().contains("80 by 24")
}

test "the game waits while the terminal is too small to show it" {
  var game = sample_game()
  _ = play(edit game, each("\r", "s", "t"), (100, 15))
  expect game == sample_game()
}

test "the keys work again as soon as the terminal is large enough" {
  var game = sample_game(), session = ui.Session.new((100, 15))
  session.send_keys("ttt")
  _ = render(edit session, edit game)
  session.resize((80, 24))
  session.send_keys("t")
  expect render(edit session, edit game).text().contains("Day 2 of 12")
}

test "q's question shows in a terminal that's too small for the game" {
  var game = unsaved_game("t")
  expect says_not_saved(play(edit game, "", (100, 15)))
  expect play(edit game, "q", (100, 15)).text().contains("Quit and lose the unsaved changes? (y/n)")
}

test "the panel says who can give a lesson, and why the others can't" {
  expect screen_after("ttk")
    .contains("Learn from: [Teacher] Rosa Tupaq\nNot from: Inti (at the market)")
  expect screen_after("jjj").contains(
    "Nobody can give this lesson now.\nNot from: Teacher, Rosa, Tupaq, Inti (no shared language)"
  )
  expect screen_after("hh").contains("Rosa · Maps · needs Reading, Counting, Sums")
  expect screen_after("ttjjjj").contains("Inti is at the market.")
}

test "Enter or Space nests a learner under the leader that Tab chose" {
  seat = each("\r", " ")
  keys = "jj{seat}kkk\t{seat}"
  var game = sample_game()
  expect circle_rows(play(edit game, keys))[..5]
    == ["Teacher: Letters", " └ Nina", "Rosa: Letters", " └ Kusi", "Tupaq: alone"]
  screen = screen_after(keys)
  expect screen.contains("Rosa 9 Q 7 <3>") and screen.contains("Nina 6 AS 7 (○)")
}

test "a circle that's already open is offered first, until it's full" {
  expect screen_after("k\t\rk").contains("Learn from: [Rosa] Teacher Tupaq")
  expect screen_after("k\t\rk\rk").contains("Not from: Rosa (circle full)")
}

test "Tab wraps around, and moving the cursor forgets it" {
  expect screen_after(each("k\t\t\t\t", "k\tkj")) == screen_after("k")
}

test "x takes a lesson back, and a lesson that nobody can give changes nothing" {
  expect screen_after("k\r" + each("x", "\x7f", "\x08")) == screen_after("k")
  expect screen_after("k\t\rjx") == screen_after("")
  expect screen_after("jjj\t\r") == screen_after("jjj")
}

test "each key that isn't a letter makes its move, in every form that terminals send it" {
  (key, forms): (Str, List<Str>) = each(
    ("k", ["\x1b[A", "\x1bOA"]),
    ("j", ["\x1b[B", "\x1bOB"]),
    ("l", ["\x1b[C", "\x1bOC"]),
    ("h", ["\x1b[D", "\x1bOD"]),
    (" ", ["\r"]),
    ("x", ["\x7f", "\x08"]),
  )

  // A seated child has another leader highlighted, so that each of these keys has work to do.
  seated = "k\r\t"
  expect screen_after(seated + key) != screen_after(seated)
  for form in forms {
    expect screen_after(seated + form) == screen_after(seated + key)
  }
}

test "t teaches the day, and the next morning tells what came of it" {
  screen = screen_after("jj\rkkk\t\rt")
  expect screen.contains("Day 2 of 12") and screen.contains("Teacher: free")
  expect screen.contains("Rosa 9 Q 7 ★") and screen.contains("Nina 6 AS 7 3 ○")
  expect screen.contains("Yesterday: 2 skills learned, 1 made permanent, 0 forgotten.")
  expect screen_after("ttt").contains("Yesterday: 0 skills learned, 0 made permanent, 2 forgotten.")
}

test "a skill that will be lost tonight is flagged until a lesson saves it" {
  expect screen_after("tt").contains("Rosa 9 Q 7 !1!")
  expect screen_after("tt").contains("Inti 6 Q away !1!")
  expect screen_after("tt").contains("Score 0 → -2")
  expect screen_after("ttl\r").contains("Rosa 9 Q 7 1 (○)")
}

test "the next market is announced each morning" {
  var game = new_game(1)
  names =
    game.app.term.pupils.filter(child => child.market_day == 7).map(child => child.name).join(", ")
  expect play(edit game, "ttt").text().contains("Away at the market on day 7: {names}.")
  expect play(edit game, "tt").text().contains("Away at the market tomorrow: {names}.")
  expect play(edit game, "t").text().contains("Away at the market today: {names}.")
  expect play(edit game, "ttttt").text().contains("No more markets this term.")
}

test "each morning, the header, the register, the circles and the notice agree on who's away" {
  var game = new_game(each(1, 2, 3))
  announced = copy game.app.term.pupils
  for day in 1..=12 {
    screen = play(edit game, if day == 1 { "" } else { "st" }).text()
    lines = screen.lines()
    marks = "●●▲●●●▲●●●▲●".char_list()[..day] + "··△···△···△·".char_list()[day..]
    expect lines[0].char_list()[45..57] == marks
    for pupil, child in announced {
      days_off = child.market_day - day
      absence = if days_off == 0 {
        "away"
      } else if days_off > 0 {
        "{child.market_day}"
      } else {
        ""
      }

      expect lines[3 + pupil].char_list()[15..19] == absence.pad_start(4).char_list()
      expect screen.contains("{child.name}: at market") == (days_off == 0)
      expect lines[22].contains(child.name) == (0 <= days_off < 4)
    }
  }
}

test "u goes back to yesterday's circles, but not before the first day" {
  expect screen_after("k\rtu") == screen_after("k\r")
  expect screen_after("u") == screen_after("")
  expect screen_after("t".repeat(12) + "u") == screen_after("t".repeat(11))
}

test "the term ends with a report on everyone" {
  screen = screen_after("k\t\r" + "t".repeat(11) + "\rt")
  expect screen.contains("Rosa ★ · · · · · · · · +1 ■ 1")
  expect screen.contains("Tupaq ☆ · · · · · · · · 0◂ 0")
  expect screen.contains("Inti × · · · · · · · · -1◂ 0")
  expect screen.contains("Kusi ● · · · · · · · · +1 ■ 0")
  expect screen.contains("Score -1, from the three who gained least: Inti -1, Tupaq 0, Nina 0.")
}

test "the report ignores the morning's keys, and r and n begin another term" {
  var game = new_game(-5)
  report_text = play(edit game, "t".repeat(12)).text()
  expect play(edit game, "tj\rx").text() == report_text
  _ = play(edit game, "r")
  expect game.app == App.new(-5)
  _ = play(edit game, "t".repeat(12) + "n")
  expect game.app.class_number != -5 and game.app == App.new(game.app.class_number)
}

test "leaving every morning to the substitute ties the score to beat" {
  var game = new_game(7)
  expect play(edit game, "").text().contains("To beat {game.app.score_to_beat}")
  screen = play(edit game, usual_term).text()
  expect screen.contains("Score {game.app.score_to_beat},") and screen.contains("You matched")
}

test "the floor shows beside the score to beat on every morning, and in the report" {
  (number, floor, to_beat) = each((7, 6, 21), (752, 3, 13), (2, 6, 21), (5, 7, 22))
  var game = new_game(number)
  for keys in uneven_term {
    expect play(edit game, keys).text().lines()[1].contains("Floor +{floor}   To beat {to_beat}")
    _ = play(edit game, "tut")
  }

  expect play(edit game, "")
    .text()
    .contains("scores {to_beat} with this class. The floor is a gain of +{floor}.")
}

fn quits_after(take game: Game, keys: Str) -> Bool {
  var session = ui.Session.new((80, 24))
  session.send_keys(keys)
  _ = render(edit session, edit game)
  session.has_quit()
}

// Returns the game after these keys, with a book that couldn't be saved.
fn unsaved_game(keys: Str) -> Game {
  var game = new_game(7)
  _ = play(edit game, keys)
  game.is_saved = false
  game
}

const keys_to_each_page: List<Text> = ["s", "t?", "tb", "tbd", "t".repeat(12)]

test "q doesn't ask while the book can be saved" {
  expect quits_after(new_game(7), each(keys_to_each_page) + "q")
}

test "while the book isn't saved, every page says so, and q asks first" {
  var game = unsaved_game(each(keys_to_each_page))
  page = play(edit game, "").text()
  expect page.lines()[22].ends_with("  Not saved")
  expect quits_after(game, "qy") and not quits_after(game, "q") and not quits_after(game, "qny")
  expect play(edit game, "qt").text().contains("Quit and lose the unsaved changes? (y/n)")
  expect play(edit game, each("n", "\x1b")).text() == page
}

// A Session doesn't hide a panic as the real loop does, so this would find one.
test "any keys keep one past morning for each day, and highlight a leader who is on offer" (
  number: Int,
  choices: List<u8>,
) {
  set_time_limit(120s)
  var game = new_game(number), session = ui.Session.new((80, 24))
  _ = render(edit session, edit game)
  for choice in choices {
    events = session.active_events()
    session.send_event(events[choice % events.size])
    _ = render(edit session, edit game)
    app = game.app
    expect app.past.size == app.term.day - 1
    expect app.choice == 0 or app.choice < app.leaders().size
  }
}

table Window | size: (Int, Int) {
  exact      | (80, 24)
  large      | (120, 40)
  narrow     | (79, 24)
  short      | (80, 23)
  tiny       | (12, 8)
}

type Step = key(u8) | resize(Window)

test "in any window, a key's effect can be seen, and work is lost only after a visible question" (
  window: Window,
  steps: List<Step>,
) {
  set_time_limit(120s)
  var game = new_game(1), session = ui.Session.new(window.size)
  _ = play(edit game, each("?", "\r", "t".repeat(12)))
  game.is_saved = each(true, false)
  var screen = render(edit session, edit game).text()
  for step in steps.first_items(30) {
    (game_before, screen_before) = (game, screen)
    events = session.active_events()
    match step {
      :key(choice) => session.send_event(events[choice % events.size])
      :resize(other) => session.resize(other.size)
    }

    frame = render(edit session, edit game)
    screen = frame.text()
    expect says_not_saved(frame) != game.is_saved
    if session.has_quit() {
      expect game.is_saved or screen_before.contains("(y/n)")
      return
    }

    expect game == game_before or screen != screen_before
  }
}

test "the panel says who is waiting for a skill that the child has" {
  expect screen_after("j").contains("Tupaq is already sure of it.\nCould pass it on to: Kusi,")
  expect not screen_after("k\t\t\rjj").contains("Could pass it on")
  expect screen_after("k\t\rj").contains("Rosa is leading a circle. Press x to break it up.")
}

test "a crowded panel still has all of its parts" {
  var game = new_game(23)
  screen = play(edit game, keys_to(game, "Inti") + "lll" + "st".repeat(6) + "s").text()
  panel = screen.lines()[17..21].map(line => line.trim()).join(" ")
  expect panel.contains("Nobody can give this lesson now. · Not from: Teacher, Lucho,")
  expect panel.contains("Wayra (at the market)") and panel.contains("Could pass it on to: Nina")
}

test "the first Enter of a term seats a child with the teacher" (number: Int) {
  var game = new_game(number)
  expect play(edit game, "\r").text().contains("Teacher: Letters")
}

// Adds up each pupil's points from the symbols in their row of the register.
fn points_shown(lines: [Str]) -> List<Int> {
  lines[3..15].map(line => columns_of(line, 20, 56).char_list().sum(symbol => match symbol {
    '★' => 2
    '1'..='3' => 1
    else => 0
  }))
}

fn gain_text(gain: Int, gains: [Int]) -> Text {
  sign = if gain > 0 { "+" } else { "" }
  mark = if gains.count(other => other < gain) < 3 { "◂" } else { "" }
  "{sign}{gain}{mark}"
}

// The keys for each morning of a term. The days with no circles let skills be forgotten.
const uneven_term = ["\r", "s", "sx", "", "", "", "s", "l\rs", "sjx", "s", "", "s"]

test "the gains, marks and scores on every screen follow from the skills in the register" {
  var game = new_game(each(1, 2, 3)), promised = 0
  at_start = points_shown(play(edit game, "").text().lines())
  for keys in uneven_term {
    screen = play(edit game, keys).text()
    lines = screen.lines()
    points = points_shown(lines)
    gains = List.filled_by(12, pupil => points[pupil] - at_start[pupil])
    expect lines[3..15].map(line => columns_of(line, 56, 60))
      == gains.map(gain => gain_text(gain, gains))

    header = columns_of(lines[0], 62, 80)
    (now, tonight) = header.cut_text(" → ")
    expect now == "Score {promised}" and gains.sorted()[..3].sum() == promised
    if tonight is some(number) { promised = number.to_int() else panic("a score is a number") }
    _ = play(edit game, "t")
  }

  report_text = play(edit game, "").text()
  shown = report_text.lines()[3..15].map(line => columns_of(line, 45, 49))
  final_gains = score.gains(game.app.term).map(gain => Int(gain))
  expect shown == final_gains.map(gain => gain_text(gain, final_gains))
  expect report_text.contains("Score {promised},") and final_gains.sorted()[..3].sum() == promised
}

test "the list of circles has every child once, and each learner under their own leader" {
  var game = new_game(each(1, 2, 3))
  for keys in uneven_term {
    circles = circle_rows(play(edit game, keys))
    for pupil, child in game.app.term.pupils {
      expect circles.count(line => line.contains(child.name)) == 1
      row = circles.find_where(line => line.contains(child.name)) else panic("it was just counted")
      expect circles[row].contains(":") == (game.app.term.seats[pupil] is none)
      if game.app.term.seats[pupil] is some(lesson) {
        expect circles[..row].last_where(line => line.contains(":"))
          == "{game.app.term.name(lesson.leader)}: {lesson.skill.title}"
      }
    }

    _ = play(edit game, "t")
  }
}

// Leaves a term to the substitute, but frees one child on these days. Returns the report.
fn report_without(number: Int, name: Str, days: [Int]) -> Text {
  var game = new_game(number)
  days_keys = List.filled_by(12, index => if days.has(index + 1) { "sxt" } else { "st" })
  play(edit game, keys_to(game, name) + days_keys.join("")).text()
}

fn verdict_in(report_text: Str) -> Text { report_text.lines()[20].trim() }

test "a term in which a child never had a lesson isn't praised" {
  screen = report_without(752, "Nina", [1, 2, 3, 4, 5, 6, 7, 8, 9, 10, 11, 12])
  expect screen.contains("Score 14, from the three who gained least: Nina -1,")
  expect screen.contains("scores 13 with this class. The floor is a gain of +3.")
  expect verdict_in(screen) == "Left behind, under the floor: Nina."
}

test "with the lowest child exactly at the floor, a term can match or beat the substitute" {
  matched = report_without(7, "Chaska", [])
  expect matched.contains("Score 21, from the three who gained least: Pablo +6,")
  expect verdict_in(matched).starts_with("You matched the substitute.")

  beaten = report_without(2, "Rosa", [4])
  expect beaten.contains("Score 22, from the three who gained least: Lucho +6,")
  expect verdict_in(beaten).starts_with("You beat the substitute.")
}

test "with one child a point under the floor, it can do neither" {
  ahead = report_without(7, "Chaska", [2])
  expect ahead.contains("Score 22, from the three who gained least: Pablo +5,")
  expect verdict_in(ahead) == "Left behind, under the floor: Pablo."

  level = report_without(5, "Kusi", [2])
  expect level.contains("Score 22, from the three who gained least: Inti +6, Tupaq +7,")
  expect verdict_in(level) == "Left behind, under the floor: Inti."
}

test "the verdict names three of those left behind, and counts the rest" {
  var game = new_game(7)
  screen = play(edit game, "\r" + "t".repeat(12)).text()
  expect screen.contains("Score -3,")
  expect verdict_in(screen) == "Left behind, under the floor: Rumi, Julia, Urpi and 9 more."
}

// One day as a player might spend it. A number moves the cursor down by that many rows.
type Plan = as_usual | without(PupilId) | only(PupilId) | no_circles | taken_back(PupilId)

fn keys_for(plan: Plan) -> Text {
  match plan {
    :as_usual => "st"
    :without(rows) => "s{"j".repeat(rows)}xt"
    :only(rows) => "{"j".repeat(rows)}\rt"
    :no_circles => "t"
    :taken_back(rows) => "{"j".repeat(rows)}\rtuxt"
  }
}

test "the verdict names those under the floor, and speaks of the score only if there are none" (
  number: Int,
  plans: List<Plan>,
) {
  set_time_limit(120s)
  var game = new_game(number)
  floor =
    max(score.gains(substitute.whole_term(game.app.term.pupils)).min() else panic("no pupils"), 1)
  keys = List.filled_by(12, day => keys_for(plans.get(day) else :as_usual)).join("")
  screen = play(edit game, keys).text()

  var names = List<Text>()
  gained = score.gains(game.app.term)
  for gain in -18..floor {
    for pupil, child in game.app.term.pupils {
      if gained[pupil] == gain { names.push(child.name) }
    }
  }

  if names.is_empty() {
    expect not screen.lower_ascii().contains("left behind")
    expect verdict_in(screen).contains("You matched")
      == (score.of(game.app.term) == game.app.score_to_beat)
  } else {
    others = if names.size > 3 { " and {names.size - 3} more" } else { "" }
    expect verdict_in(screen)
      == "Left behind, under the floor: {names.first_items(3).join(", ")}{others}."
  }
}

// Returns the report's marks for this child, one for each skill, and then their gain.
fn report_row(report_text: Str, name: Str) -> List<Text> {
  row = report_text.lines()[3..15].first_where(line => columns_of(line, 1, 9) == name)
    else panic("no such child")
  columns_of(row, 9, 48).words().map(word => "{word}")
}

test "a skill that was learned and then lost is marked as forgotten" {
  var game = new_game(7)
  screen = play(edit game, "\r" + "t".repeat(12)).text()
  expect report_row(screen, "Sami")[0] == "·"
  expect report_row(screen, "Chaska").last() == "0"
  expect report_row(screen, "Chaska")[0] == "×"
}

test "a skill that was lost and then learned again is marked as learned" {
  var game = new_game(7)
  row = report_row(play(edit game, "\r" + "t".repeat(11) + "\rt").text(), "Chaska")
  expect row[0] == "●" and row.last() == "+1"
}

test "a lesson that was taken back leaves no mark" {
  var game = new_game(7)
  expect report_row(play(edit game, "\rtux" + "t".repeat(12)).text(), "Chaska")[0] == "·"
}

// Returns this child's cell for each skill in a morning's register.
fn register_cells(lines: [Str], pupil: PupilId) -> List<Text> {
  List.filled_by(9, skill => columns_of(lines[3 + pupil], 21 + 4 * skill, 22 + 4 * skill))
}

fn is_known_cell(cell: Str) -> Bool { cell is "★" | "1" | "2" | "3" }

test "each mark in the report follows from what the register showed on the term's mornings" (
  number: Int,
  plans: List<Plan>,
) {
  set_time_limit(120s)
  var game = new_game(number), screens: List<Text> = [play(edit game, "").text()]
  for day in 0..12 {
    screens.push(play(edit game, keys_for(plans.get(day) else :no_circles)).text())
  }

  for pupil, child in game.app.term.pupils {
    mornings = screens[..12].map(screen => register_cells(screen.lines(), pupil))
    marks = report_row(screens[12], child.name)
    for index, skill in skills.Skill.all {
      first = mornings[0][index]
      expected = match child.knowledge.mastery(skill) {
        :permanent => if first == "★" { "☆" } else { "★" }
        :fading(_) => if is_known_cell(first) { "○" } else { "●" }
        :unknown => if mornings.any(cells => is_known_cell(cells[index])) { "×" } else { "·" }
      }

      expect marks[index] == expected
    }
  }
}

// In class 7 this frees Chaska on day 2, which scores 22 and leaves Pablo behind.
const term_without_chaska = "stsxt" + "st".repeat(10)

test "a higher score that left a child behind doesn't displace the best" {
  var game = new_game(7)
  expect best_line(play(edit game, usual_term)) == "New best for this class."
  second = play(edit game, "r" + term_without_chaska)
  expect second.text().contains("Score 22,") and second.text().contains("floor: Pablo.")
  expect best_line(second) == "Your best for this class is still 21 (matched)."
  expect book_rows(play(edit game, "b")) == ["▸ 7 21 21 matched"]
}

test "a lower score that left nobody behind is a new best, and a tie isn't" {
  var game = new_game(7)
  expect best_line(play(edit game, term_without_chaska)) == "New best for this class."
  expect best_line(play(edit game, "r" + usual_term)) == "New best for this class."
  expect best_line(play(edit game, each("r" + usual_term, "ut")))
    == "Your best for this class is still 21 (matched)."
}

test "with as many left behind, the higher score is the best, and the class isn't beaten" {
  var game = new_game(7)
  expect book_rows(play(edit game, "st".repeat(11) + "tb")) == ["▸ 7 21 16 1 left behind"]
  page = play(edit game, "br" + term_without_chaska + "b")
  expect book_rows(page) == ["▸ 7 21 22 1 left behind"]
  expect page.text().contains("Classes beaten: 0")
}
