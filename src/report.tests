// The report, as the player sees it: its score, then its verdict, its marks and the class's best.
import ./classroom {
  best_line, book_rows, columns_of, keys_to, new_game, play, screen_after, usual_term,
}
import ./substitute

test "the term ends with a report on everyone" {
  screen = screen_after("k\t\r" + "t".repeat(11) + "\rt")
  expect screen.contains("Rosa ★ · · · · · · · · +1 ■ 1")
  expect screen.contains("Tupaq ☆ · · · · · · · · 0◂ 0")
  expect screen.contains("Inti × · · · · · · · · -1◂ 0")
  expect screen.contains("Kusi ● · · · · · · · · +1 ■ 0")
  expect screen.contains("Score -1, from the three who gained least: Inti -1, Tupaq 0, Nina 0.")
}

test "the report ignores the morning's keys, and r and n begin another term" {
  var game = new_game(-5)
  report_text = play(edit game, "t".repeat(12)).text()
  expect play(edit game, "tj\rx").text() == report_text
  _ = play(edit game, "r")
  expect game.app == App.new(-5)
  _ = play(edit game, "t".repeat(12) + "n")
  expect game.app.class_number != -5 and game.app == App.new(game.app.class_number)
}

test "leaving every morning to the substitute ties the score to beat" {
  var game = new_game(7)
  expect play(edit game, "").text().contains("To beat {game.app.score_to_beat}")
  screen = play(edit game, usual_term).text()
  expect screen.contains("Score {game.app.score_to_beat},") and screen.contains("You matched")
}

// Leaves a term to the substitute, but frees one child on these days. Returns the report.
fn report_without(number: Int, name: Str, days: [Int]) -> Text {
  var game = new_game(number)
  days_keys = List.filled_by(12, index => if days.has(index + 1) { "sxt" } else { "st" })
  play(edit game, keys_to(game, name) + days_keys.join("")).text()
}

fn verdict_in(report_text: Str) -> Text { report_text.lines()[20].trim() }

test "a term in which a child never had a lesson isn't praised" {
  screen = report_without(752, "Nina", [1, 2, 3, 4, 5, 6, 7, 8, 9, 10, 11, 12])
  expect screen.contains("Score 14, from the three who gained least: Nina -1,")
  expect screen.contains("scores 13 with this class. The floor is a gain of +3.")
  expect verdict_in(screen) == "Left behind, under the floor: Nina."
}

test "with the lowest child exactly at the floor, a term can match or beat the substitute" {
  matched = report_without(7, "Chaska", [])
  expect matched.contains("Score 21, from the three who gained least: Pablo +6,")
  expect verdict_in(matched).starts_with("You matched the substitute.")

  beaten = report_without(2, "Rosa", [4])
  expect beaten.contains("Score 22, from the three who gained least: Lucho +6,")
  expect verdict_in(beaten).starts_with("You beat the substitute.")
}

test "with one child a point under the floor, a term can neither match nor beat the substitute" {
  ahead = report_without(7, "Chaska", [2])
  expect ahead.contains("Score 22, from the three who gained least: Pablo +5,")
  expect verdict_in(ahead) == "Left behind, under the floor: Pablo."

  level = report_without(5, "Kusi", [2])
  expect level.contains("Score 22, from the three who gained least: Inti +6, Tupaq +7,")
  expect verdict_in(level) == "Left behind, under the floor: Inti."
}

test "what a day with no circles does to the score and the verdict depends on the day" {
  (idle_day, final_score, expected) = each(
    (1, 22, "You beat the substitute. The parents ask you to stay for another year."),
    (2, 20, "A near thing. Those three needed a little more of the school's time."),
    (6, 16, "Left behind, under the floor: Urpi, Wara."),
  )
  var game = new_game(7)
  screen = play(edit game, "st".repeat(idle_day - 1) + "t" + "st".repeat(12 - idle_day)).text()
  expect screen.contains("Score {final_score},") and verdict_in(screen) == expected
}

test "the verdict names three of those left behind, and counts the rest" {
  var game = new_game(7)
  screen = play(edit game, "\r" + "t".repeat(12)).text()
  expect screen.contains("Score -3,")
  expect verdict_in(screen) == "Left behind, under the floor: Rumi, Julia, Urpi and 9 more."
}

// One day as a player might spend it. A number moves the cursor down by that many rows.
type Plan = as_usual | without(PupilId) | only(PupilId) | no_circles | taken_back(PupilId)

fn keys_for(plan: Plan) -> Text {
  match plan {
    :as_usual => "st"
    :without(rows) => "s{"j".repeat(rows)}xt"
    :only(rows) => "{"j".repeat(rows)}\rt"
    :no_circles => "t"
    :taken_back(rows) => "{"j".repeat(rows)}\rtuxt"
  }
}

test "the verdict names those under the floor, and speaks of the score only if there are none" (
  number: Int,
  plans: List<Plan>,
) {
  set_time_limit(120s)
  var game = new_game(number)
  floor =
    max(score.gains(substitute.whole_term(game.app.term.pupils)).min() else panic("no pupils"), 1)
  keys = List.filled_by(12, day => keys_for(plans.get(day) else :as_usual)).join("")
  screen = play(edit game, keys).text()

  var names = List<Text>()
  gained = score.gains(game.app.term)
  for gain in -18..floor {
    for pupil, child in game.app.term.pupils {
      if gained[pupil] == gain { names.push(child.name) }
    }
  }

  if names.is_empty() {
    expect not screen.lower_ascii().contains("left behind")
    expect verdict_in(screen).contains("You matched")
      == (score.of(game.app.term) == game.app.score_to_beat)
  } else {
    others = if names.size > 3 { " and {names.size - 3} more" } else { "" }
    expect verdict_in(screen)
      == "Left behind, under the floor: {names.first_items(3).join(", ")}{others}."
  }
}

// Returns the report's marks for this child, one for each skill, and then their gain.
fn report_row(report_text: Str, name: Str) -> List<Text> {
  row = report_text.lines()[3..15].first_where(line => columns_of(line, 1, 9) == name)
    else panic("no such child")
  columns_of(row, 9, 48).words().map(word => "{word}")
}

test "a skill that was learned and then lost is marked as forgotten" {
  var game = new_game(7)
  screen = play(edit game, "\r" + "t".repeat(12)).text()
  expect report_row(screen, "Sami")[0] == "·"
  expect report_row(screen, "Chaska").last() == "0"
  expect report_row(screen, "Chaska")[0] == "×"
}

test "a skill that was lost and then learned again is marked as learned" {
  var game = new_game(7)
  row = report_row(play(edit game, "\r" + "t".repeat(11) + "\rt").text(), "Chaska")
  expect row[0] == "●" and row.last() == "+1"
}

test "a lesson that was taken back leaves no mark" {
  var game = new_game(7)
  expect report_row(play(edit game, "\rtux" + "t".repeat(12)).text(), "Chaska")[0] == "·"
}

// Returns this child's cell for each skill in a morning's register.
fn register_cells(lines: [Str], pupil: PupilId) -> List<Text> {
  List.filled_by(9, skill => columns_of(lines[3 + pupil], 21 + 4 * skill, 22 + 4 * skill))
}

fn is_known_cell(cell: Str) -> Bool { cell is "★" | "1" | "2" | "3" }

test "each mark in the report follows from what the register showed on the term's mornings" (
  number: Int,
  plans: List<Plan>,
) {
  set_time_limit(120s)
  var game = new_game(number), screens: List<Text> = [play(edit game, "").text()]
  for day in 0..12 {
    screens.push(play(edit game, keys_for(plans.get(day) else :no_circles)).text())
  }

  for pupil, child in game.app.term.pupils {
    mornings = screens[..12].map(screen => register_cells(screen.lines(), pupil))
    marks = report_row(screens[12], child.name)
    for index, skill in Skill.all {
      first = mornings[0][index]
      expected = match child.knowledge.mastery(skill) {
        :permanent => if first == "★" { "☆" } else { "★" }
        :fading(_) => if is_known_cell(first) { "○" } else { "●" }
        :unknown => if mornings.any(cells => is_known_cell(cells[index])) { "×" } else { "·" }
      }

      expect marks[index] == expected
    }
  }
}

// In class 7 this frees Chaska on day 2, which scores 22 and leaves Pablo behind.
const term_without_chaska = "stsxt" + "st".repeat(10)

test "a higher score that left a child behind doesn't displace the best" {
  var game = new_game(7)
  expect best_line(play(edit game, usual_term)) == "New best for this class."
  second = play(edit game, "r" + term_without_chaska)
  expect second.text().contains("Score 22,") and second.text().contains("floor: Pablo.")
  expect best_line(second) == "Your best for this class is still 21 (matched)."
  expect book_rows(play(edit game, "b")) == ["▸ 7 21 21 matched"]
}

test "a lower score that left nobody behind is a new best, and a tie isn't" {
  var game = new_game(7)
  expect best_line(play(edit game, term_without_chaska)) == "New best for this class."
  expect best_line(play(edit game, "r" + usual_term)) == "New best for this class."
  expect best_line(play(edit game, each("r" + usual_term, "ut")))
    == "Your best for this class is still 21 (matched)."
}

test "with as many left behind, the higher score is the best, and the class isn't beaten" {
  var game = new_game(7)
  expect book_rows(play(edit game, "st".repeat(11) + "tb")) == ["▸ 7 21 16 1 left behind"]
  page = play(edit game, "br" + term_without_chaska + "b")
  expect book_rows(page) == ["▸ 7 21 22 1 left behind"]
  expect page.text().contains("Classes beaten: 0")
}
