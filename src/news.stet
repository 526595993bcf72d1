// The classroom's notices: who wasn't put back, what happened yesterday, and who'll be away.
import extra/tui { Frame }
import ./app { App }
import ./class { market_days, register }
import ./ink
import ./skills { Skill }
import ./term { Term }

// The first two notices share a row, and the market has the one below.
pub fn draw(edit frame: Frame, top: Int, app: App) {
  if not app.not_put_back.is_empty() {
    frame.put(1, top, not_put_back(app), ink.bad)
  } else if app.past.last() is some(yesterday) {
    frame.put(1, top, since(yesterday, app.term), ink.plain)
  }

  frame.put(1, top + 1, next_market(app.term), ink.market)
}

fn not_put_back(app: App) -> Text {
  names = app.not_put_back.map(pupil => app.term.pupils[pupil].name)
  "Not put back: {ink.first_few(names)}"
}

fn since(yesterday: Term, today: Term) -> Text {
  var learned = 0, kept = 0, forgotten = 0
  for pupil in register {
    (before, after) = (yesterday.pupils[pupil].knowledge, today.pupils[pupil].knowledge)
    for skill in Skill.all {
      match (before.mastery(skill), after.mastery(skill)) {
        (:unknown, :fading(_)) => learned += 1
        (:fading(_), :permanent) => kept += 1
        (:fading(_), :unknown) => forgotten += 1
        else => {}
      }
    }
  }

  "Yesterday: {learned.with_noun("skill", "skills")} learned, {kept} made permanent, {forgotten} forgotten."
}

pub fn next_market(term: Term) -> Text {
  // On the day of any child's absence, and on the day before, it names just those who go.
  claim every child in term.pupils {
    if child.market_day == term.day {
      result == "Away at the market today: {names_away(term, child.market_day)}."
    } else if child.market_day == term.day + 1 {
      result == "Away at the market tomorrow: {names_away(term, child.market_day)}."
    }
  }

  // It says that the markets are over only when no absence is left.
  claim if result == "No more markets this term." {
    every child in term.pupils { child.market_day < term.day }
  }

  day = market_days.first_where(day => day >= term.day) else return "No more markets this term."
  names = term.pupils.filter(child => child.market_day == day).map(child => child.name)
  when = match day - term.day {
    0 => "today"
    1 => "tomorrow"
    else => "on day {day}"
  }

  "Away at the market {when}: {names.join(", ")}."
}

// This is only for the claim above. Keep it apart from `next_market`, which it checks.
spec fn names_away(term: Term, day: Int) -> Text {
  term.pupils.filter(child => child.market_day == day).map(child => child.name).join(", ")
}
