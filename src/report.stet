// The screen that ends a term, with a line on each pupil's progress.
import extra/tui { Frame, Style }
import ./app { App }
import ./class { PupilId, class_size, register }
import ./game { Game }
import ./ink
import ./knowledge { Mastery }
import ./score
import ./skills { Skill }

const heading_row = 2
const first_pupil_row = 3
const legend_row = 15
const rule_row = 16
const score_row = 17
const substitute_row = 18
const verdict_row = 20
const best_row = 21
const gain_column = 45
const helped_column = 68

pub fn draw(edit frame: Frame, game: Game) {
  app = game.app
  frame.put(1, 0, "End-of-term report", ink.gold)
  frame.append(" · class {app.class_number}", ink.plain)
  frame.put(
    1,
    heading_row,
    "Pupil   {Skill.all.map(skill => skill.heading).join(" ")} Gain",
    ink.faint,
  )
  frame.put(helped_column, heading_row, "Days helped", ink.faint)

  gained = score.gains(app.term)
  for pupil in register { draw_pupil(edit frame, app, pupil, gained) }
  frame.put(
    1,
    legend_row,
    "★ made permanent  ● learned  ☆ ○ as at the start  × forgotten  ◂ gained least",
    ink.faint,
  )
  draw_summary(edit frame, app, gained)
  draw_best(edit frame, game)
}

fn draw_best(edit frame: Frame, game: Game) {
  if game.is_new_best {
    frame.put(1, best_row, "New best for this class.", ink.good)
  } else {
    best = game.book.best(game.app.class_number) else panic("a finished term leaves a best")
    best_verdict = best.verdict(game.app.score_to_beat)
    frame.put(
      1,
      best_row,
      "Your best for this class is still {best.score} ({best_verdict}).",
      ink.plain,
    )
  }
}

fn draw_pupil(edit frame: Frame, app: App, pupil: PupilId, gained: score.Gains) {
  child = app.term.pupils[pupil]
  row = first_pupil_row + pupil
  frame.put(1, row, child.name.pad_end(8), ink.plain)
  for skill in Skill.all {
    (symbol, style) = skill_mark(app, pupil, skill)
    frame.append(" {symbol}  ", style)
  }

  has_gained_least = score.has_gained_least(gained, pupil)
  frame.put(gain_column, row, ink.signed(gained[pupil]).pad_start(3), ink.plain)
  frame.append(if has_gained_least { "◂ " } else { "  " }, ink.bad)
  frame.append("■".repeat(max(gained[pupil], 0)), if has_gained_least { ink.bad } else { ink.good })

  days_helped = app.past.count(day => day.activity(pupil) is :explaining(_))
  frame.put(helped_column, row, "{days_helped}".pad_start(7), ink.plain)
}

fn skill_mark(app: App, pupil: PupilId, skill: Skill) -> (Str, Style) {
  // A dot is for a skill that the child never knew, and a cross for one that they knew and lost.
  spec is_known = app.term.pupils[pupil].knowledge.has(skill)
  spec was_known = any morning in app.past { morning.pupils[pupil].knowledge.has(skill) }
  claim (result.0 == "·") == (not is_known and not was_known)
  claim (result.0 == "×") == (not is_known and was_known)

  change_symbol(
    app.term.pupils_at_start[pupil].knowledge.mastery(skill),
    app.past.any(morning => morning.pupils[pupil].knowledge.has(skill)),
    app.term.pupils[pupil].knowledge.mastery(skill),
  )
}

table change_symbol(at_start: Mastery, was_ever_known: Bool, at_end: Mastery) -> (Str, Style) {
  :permanent | _     | :permanent => ("☆", ink.faint)
  _          | _     | :permanent => ("★", ink.gold)
  :unknown   | _     | :fading(_) => ("●", ink.good)
  _          | _     | :fading(_) => ("○", ink.faint)
  _          | false | :unknown   => ("·", ink.faint)
  _          | true  | :unknown   => ("×", ink.bad)
}

fn draw_summary(edit frame: Frame, app: App, gained: score.Gains) {
  final_score = score.of(app.term)
  parts = score.three_who_gained_least(gained)
    .map(pupil => "{app.term.pupils[pupil].name} {ink.signed(gained[pupil])}")
  frame.put(0, rule_row, "─".repeat(ink.columns), ink.faint)
  frame.put(1, score_row, "Score {final_score}", ink.gold)
  frame.append(", from the three who gained least: {parts.join(", ")}.", ink.plain)
  frame.put(
    1,
    substitute_row,
    "A substitute teacher scores {app.score_to_beat} with this class.",
    ink.plain,
  )
  frame.append(" The floor is a gain of {ink.signed(app.floor)}.", ink.plain)
  frame.put(1, verdict_row, verdict(app), ink.strong)
}

fn verdict(app: App) -> Text {
  // It says that children were left behind exactly when one is under the floor, whatever the score.
  claim result.starts_with("Left behind")
    == any pupil in 0..class_size { score.gains(app.term)[pupil] < app.floor }

  // A child who gained nothing is never overlooked, however low the substitute set the floor.
  claim every pupil in 0..class_size {
    if score.gains(app.term)[pupil] <= 0 { result.starts_with("Left behind") }
  }

  claim result.starts_with("Left behind")
    or result == verdict_on_score(score.of(app.term) - app.score_to_beat)

  left_behind = score.under_floor(score.gains(app.term), app.floor)
  if left_behind.is_empty() {
    return verdict_on_score(score.of(app.term) - app.score_to_beat)
  }

  names = left_behind.map(pupil => app.term.pupils[pupil].name)
  "Left behind, under the floor: {ink.first_few(names)}."
}

// `lead` is how far the player's score is above the substitute's.
fn verdict_on_score(lead: Int) -> Str {
  claim not result.starts_with("Left behind")

  match lead {
    0 => "You matched the substitute. Try planning a day or two ahead."
    1..=3 => "You beat the substitute. The parents ask you to stay for another year."
    -4..=-1 => "A near thing. Those three needed a little more of the school's time."
    _ if lead > 0 => "A remarkable term! Families in the next valley are asking about places."
    else => "Well short of the substitute. Let more of the children teach each other."
  }
}

expect verdict_on_score(3).starts_with("You beat")
expect verdict_on_score(4).starts_with("A remarkable")
expect verdict_on_score(-4).starts_with("A near")
expect verdict_on_score(-5).starts_with("Well short")
