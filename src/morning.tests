// The classroom, as the player sees it. The claims stop short of the screen, so these tests read
// the rules back from what it shows.
import extra/term_ui as ui
import ./classroom { circle_rows, columns_of, new_game, play, screen_after }
import ./game { sample_game }

test "the register shows each child's age, languages, market day, skills and gain" {
  screen = screen_after("")
  expect screen.contains("Day 1 of 12") and screen.contains("Score 0")
  expect screen.contains("▸Rosa 9 Q 7 3 ○ · ○ · · · · · 0◂")
  expect screen.contains("Tupaq 8 Q 7 ★ ○") and screen.contains("Nina 6 AS 7 ○ ·")
  expect screen.contains("Inti 6 Q 3 3") and screen_after("tt").contains("Inti 6 Q away")
}

test "every absence of the term is on the screen on the first morning" (number: Int) {
  var game = new_game(number)
  screen = play(edit game, "").text()
  for pupil, child in game.app.term.pupils {
    row = screen.lines()[3 + pupil]
    expect row.contains(child.name) and child.market_day > 1
    expect row.char_list()[15..19] == "{child.market_day}".pad_start(4).char_list()
  }
}

test "each morning, the header, the register, the circles and the notice agree on who's away" {
  var game = new_game(each(1, 2, 3))
  announced = copy game.app.term.pupils
  for day in 1..=12 {
    screen = play(edit game, if day == 1 { "" } else { "st" }).text()
    lines = screen.lines()
    marks = "●●▲●●●▲●●●▲●".char_list()[..day] + "··△···△···△·".char_list()[day..]
    expect lines[0].char_list()[45..57] == marks
    for pupil, child in announced {
      days_off = child.market_day - day
      absence = if days_off == 0 {
        "away"
      } else if days_off > 0 {
        "{child.market_day}"
      } else {
        ""
      }

      expect lines[3 + pupil].char_list()[15..19] == absence.pad_start(4).char_list()
      expect screen.contains("{child.name}: at market") == (days_off == 0)
      expect lines[22].contains(child.name) == (0 <= days_off < 4)
    }
  }
}

test "a skill that will be lost tonight is flagged until a lesson saves it" {
  expect screen_after("tt").contains("Rosa 9 Q 7 !1!")
  expect screen_after("tt").contains("Inti 6 Q away !1!")
  expect screen_after("tt").contains("Score 0 → -2")
  expect screen_after("ttl\r").contains("Rosa 9 Q 7 1 (○)")
}

test "the arrows and hjkl move the cursor, which wraps around" {
  var game = sample_game()
  expect ui.highlighted_text(play(edit game, each("j", "\x1b[B"))).contains("★")
  screen = play(edit game, each("kkhhl", "\x1b[A\x1b[A\x1b[D\x1b[D\x1b[C")).text()
  expect game.app.pupil == 11 and game.app.skill == :accounts
  expect screen.lines()[3..15].find_where(row => row.starts_with("▸")) == 11
}

test "the first Enter of a term seats a child with the teacher" (number: Int) {
  var game = new_game(number)
  expect play(edit game, "\r").text().contains("Teacher: Letters")
}

test "Enter or Space nests a learner under the leader that Tab chose" {
  seat = each("\r", " ")
  keys = "jj{seat}kkk\t{seat}"
  var game = sample_game()
  expect circle_rows(play(edit game, keys))[..5]
    == ["Teacher: Letters", " └ Nina", "Rosa: Letters", " └ Kusi", "Tupaq: alone"]
  screen = screen_after(keys)
  expect screen.contains("Rosa 9 Q 7 <3>") and screen.contains("Nina 6 AS 7 (○)")
}

test "x takes a lesson back, and a lesson that nobody can give changes nothing" {
  expect screen_after("k\r" + each("x", "\x7f", "\x08")) == screen_after("k")
  expect screen_after("k\t\rjx") == screen_after("")
  expect screen_after("jjj\t\r") == screen_after("jjj")
}

test "u goes back to yesterday's circles, but not before the first day" {
  expect screen_after("k\rtu") == screen_after("k\r")
  expect screen_after("u") == screen_after("")
  expect screen_after("t".repeat(12) + "u") == screen_after("t".repeat(11))
}

// The keys for each morning of a term. The days with no circles let skills be forgotten.
const uneven_term = ["\r", "s", "sx", "", "", "", "s", "l\rs", "sjx", "s", "", "s"]

test "the floor shows beside the score to beat on every morning, and in the report" {
  (number, floor, to_beat) = each((7, 6, 21), (752, 3, 13), (2, 6, 21), (5, 7, 22))
  var game = new_game(number)
  for keys in uneven_term {
    expect play(edit game, keys).text().lines()[1].contains("Floor +{floor}   To beat {to_beat}")
    _ = play(edit game, "tut")
  }

  expect play(edit game, "")
    .text()
    .contains("scores {to_beat} with this class. The floor is a gain of +{floor}.")
}

test "the list of circles has every child once, and each learner under their own leader" {
  var game = new_game(each(1, 2, 3))
  for keys in uneven_term {
    circles = circle_rows(play(edit game, keys))
    for pupil, child in game.app.term.pupils {
      expect circles.count(line => line.contains(child.name)) == 1
      row = circles.find_where(line => line.contains(child.name)) else panic("it was just counted")
      expect circles[row].contains(":") == (game.app.term.seats[pupil] is none)
      if game.app.term.seats[pupil] is some(lesson) {
        expect circles[..row].last_where(line => line.contains(":"))
          == "{game.app.term.name(lesson.leader)}: {lesson.skill.title}"
      }
    }

    _ = play(edit game, "t")
  }
}

// Adds up each pupil's points from the symbols in their row of the register.
fn points_shown(lines: [Str]) -> List<Int> {
  lines[3..15].map(line => columns_of(line, 20, 56).char_list().sum(symbol => match symbol {
    '★' => 2
    '1'..='3' => 1
    else => 0
  }))
}

fn gain_text(gain: Int, gains: [Int]) -> Text {
  sign = if gain > 0 { "+" } else { "" }
  mark = if gains.count(other => other < gain) < 3 { "◂" } else { "" }
  "{sign}{gain}{mark}"
}

test "the gains, marks and scores on every screen follow from the skills in the register" {
  var game = new_game(each(1, 2, 3)), promised = 0
  at_start = points_shown(play(edit game, "").text().lines())
  for keys in uneven_term {
    screen = play(edit game, keys).text()
    lines = screen.lines()
    points = points_shown(lines)
    gains = List.filled_by(12, pupil => points[pupil] - at_start[pupil])
    expect lines[3..15].map(line => columns_of(line, 56, 60))
      == gains.map(gain => gain_text(gain, gains))

    header = columns_of(lines[0], 62, 80)
    (now, tonight) = header.cut_text(" → ")
    expect now == "Score {promised}" and gains.sorted()[..3].sum() == promised
    if tonight is some(number) { promised = number.to_int() else panic("a score is a number") }
    _ = play(edit game, "t")
  }

  report_text = play(edit game, "").text()
  shown = report_text.lines()[3..15].map(line => columns_of(line, 45, 49))
  final_gains = score.gains(game.app.term).map(gain => Int(gain))
  expect shown == final_gains.map(gain => gain_text(gain, final_gains))
  expect report_text.contains("Score {promised},") and final_gains.sorted()[..3].sum() == promised
}

test "README.md's first day goes as it's shown" {
  var game = new_game(7)
  expect play(edit game, "\rs").text().lines()[..8].map(line => line.trim_end()) == [
    " One Teacher, Twelve Pupils    Day 1 of 12   ●·△···△···△·     Score 0 → 1",
    " Class 7                                           Floor +6   To beat 21",
    " Pupil Age Lang Mkt Let Rea Wri Cou Sum Tim Fra Map Acc Gain│ Today's circles",
    " Rumi   12  AS   11  ★   ○   ·   ★  <3>  ○   ·   ·   ·    0◂│ Teacher: Letters",
    " Julia  12 QA    11 <3>  ○   ·   ★   ★   ○   ·   ·   ·    0◂│  ├ Elena",
    " Urpi   11   S    7  ★   ○   ·   ★   3   ○   ·   ·   ·    0◂│  ├ Killa",
    " Yaku   10 Q S    3  ★   ○   ·   3  (○)  ·   ·   ·   ·    0◂│  ├ Mayta",
    " Elena  10 Q     11 (○)  ·   ·   ★   3   ○   ·   ·   ·    0◂│  └ Chaska",
  ]
  expect play(edit game, "t")
    .text()
    .contains("Yesterday: 8 skills learned, 2 made permanent, 0 forgotten.")
}
