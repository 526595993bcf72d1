// The screen on which the player plans a day.
import extra/tui { Frame, Style }
import ./advice
import ./app { App }
import ./class { Language, PupilId, market_days, register }
import ./ink
import ./news
import ./score
import ./skills { Skill }
import ./term { Term, everyone, term_days }

const heading_row = 2
const first_pupil_row = 3
const first_skill_column = 20
const skill_width = 4
const remembered_column = 28
const floor_column = 51
const gain_column = 56
const circles_column = 62
const legend_row = 15
const advice_row = 16
const news_row = 21

table language_color(language: Language) -> tui.Color {
  :quechua => :green
  :aymara  => :magenta
  :spanish => :cyan
}

pub fn draw(edit frame: Frame, app: App) {
  draw_header(edit frame, app.term)
  frame.put(1, 1, "Class {app.class_number}", ink.faint)
  if app.remembered_today() is not none {
    frame.put(remembered_column, 1, "p: remembered circles", ink.good)
  }

  frame.put(floor_column, 1, "Floor {ink.signed(app.floor)}", ink.faint)
  frame.put(circles_column, 1, "To beat {app.score_to_beat}", ink.faint)
  draw_register(edit frame, app)
  draw_gains(edit frame, app.term)
  draw_circles(edit frame, app.term)
  advice.draw(edit frame, advice_row, app)
  news.draw(edit frame, news_row, app)
}

fn draw_header(edit frame: Frame, term: Term) {
  frame.put(1, 0, "One Teacher, Twelve Pupils", ink.gold)
  frame.put(31, 0, "Day {term.day} of {term_days}".pad_end(14), ink.strong)
  for day in 1..=term_days {
    (mark, style) = day_mark(term, day)
    frame.append(mark, style)
  }

  (now, tonight) = (score.of(term), score.of(term.tomorrow()))
  frame.put(circles_column, 0, "Score {now}", ink.strong)
  if tonight != now {
    frame.append(" → {tonight}", if tonight > now { ink.good } else { ink.bad })
  }
}

fn day_mark(term: Term, day: Int) -> (Str, Style) {
  // Any day on which a child is away is marked as a market.
  claim every child in term.pupils {
    if child.market_day == day { result.0 is "▲" | "△" }
  }

  has_begun = day <= term.day
  if market_days.has(day) {
    (if has_begun { "▲" } else { "△" }, ink.market)
  } else {
    (if has_begun { "●" } else { "·" }, ink.plain)
  }
}

fn skill_column(skill: Skill) -> Int { first_skill_column + Int(skill) * skill_width }

fn draw_register(edit frame: Frame, app: App) {
  frame.put(1, heading_row, "Pupil Age Lang Mkt", ink.faint)
  for skill in Skill.all {
    frame.put(
      skill_column(skill),
      heading_row,
      skill.heading,
      if skill == app.skill { ink.strong } else { ink.faint },
    )
  }

  for pupil in register {
    draw_pupil(edit frame, app.term, pupil, pupil == app.pupil)
    for skill in Skill.all {
      (text, style) = cell(app.term, pupil, skill)
      has_cursor = pupil == app.pupil and skill == app.skill
      frame.put(skill_column(skill), first_pupil_row + pupil, text, Style {
        ..style,
        reverse: has_cursor,
      })
    }
  }

  frame.put(1, legend_row, "○ ready  3 2 1 days left  ★ permanent  ◂ gained least", ink.faint)
}

fn draw_pupil(edit frame: Frame, term: Term, pupil: PupilId, has_cursor: Bool) {
  child = term.pupils[pupil]
  row = first_pupil_row + pupil
  if has_cursor { frame.put(0, row, "▸", ink.strong) }
  frame.put(1, row, child.name, Style { bold: has_cursor, dim: term.is_away(pupil) })
  frame.put(8, row, "{child.age} ".pad_start(3), ink.faint)
  for language in Language.all {
    initial = if child.languages.has(language) { language.initial } else { " " }
    frame.append(initial, Style { color: language_color(language) })
  }

  absence = if term.is_away(pupil) {
    "away"
  } else if child.market_day > term.day {
    "{child.market_day}"
  } else {
    ""
  }

  frame.put(15, row, absence.pad_start(4), ink.market)
}

fn cell(term: Term, pupil: PupilId, skill: Skill) -> (Text, Style) {
  (symbol, style) = mastery_symbol(term, pupil, skill)
  if term.activity(pupil) == :learning(skill) { return ("({symbol})", ink.learning) }
  if term.activity(pupil) == :explaining(skill) { return ("<{symbol}>", ink.helping) }
  if term.pupils[pupil].knowledge.has(skill) and not term.knowledge_tomorrow(pupil).has(skill) {
    return ("!{symbol}!", ink.bad)
  }

  (" {symbol} ", if term.is_away(pupil) { ink.faint } else { style })
}

fn mastery_symbol(term: Term, pupil: PupilId, skill: Skill) -> (Text, Style) {
  known = term.pupils[pupil].knowledge
  match known.mastery(skill) {
    :permanent => ("★", ink.gold)
    :fading(days_left) => ("{days_left}", ink.good)
    :unknown => if known.is_ready_for(skill) { ("○", ink.plain) } else { ("·", ink.faint) }
  }
}

fn draw_gains(edit frame: Frame, term: Term) {
  gained = score.gains(term)
  frame.put(gain_column, heading_row, "Gain", ink.faint)
  for pupil in register {
    frame.put(
      gain_column,
      first_pupil_row + pupil,
      ink.signed(gained[pupil]).pad_start(3),
      ink.plain,
    )
    if score.has_gained_least(gained, pupil) { frame.append("◂", ink.bad) }
  }
}

// Everyone in the school gets one row, with the learners nested under their leaders.
fn draw_circles(edit frame: Frame, term: Term) {
  var lines = List<(Text, Style)>()
  for leader in everyone {
    if term.topic(leader) is some(topic) {
      lines.push(("{term.name(leader)}: {topic.title}", ink.helping))
    } else if leader is :teacher {
      lines.push(("Teacher: free", ink.plain))
    }

    learners = term.learners(leader)
    for learner in learners {
      branch = if learners.last() == learner { "└" } else { "├" }
      lines.push((" {branch} {term.pupils[learner].name}", ink.learning))
    }
  }

  for pupil in register.filter(pupil => term.activity(pupil) is :idle) {
    name = term.pupils[pupil].name
    lines.push(
      if term.is_away(pupil) {
        ("{name}: at market", ink.market)
      } else {
        ("{name}: alone", ink.faint)
      }
    )
  }

  frame.put(circles_column, heading_row, "Today's circles", ink.faint)
  for row in heading_row..=legend_row { frame.put(circles_column - 2, row, "│", ink.faint) }
  for index, (text, style) in lines {
    frame.put(circles_column, first_pupil_row + index, text, style)
  }
}
