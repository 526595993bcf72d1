// The two notices on the morning's screen: what happened yesterday, and who'll be away.
import ./class { market_days, register }
import ./skills { Skill }
import ./term { Term }

pub fn since(yesterday: Term, today: Term) -> Text {
  var learned = 0, kept = 0, forgotten = 0
  for pupil in register {
    (before, after) = (yesterday.pupils[pupil].knowledge, today.pupils[pupil].knowledge)
    for skill in Skill.all {
      match (before.mastery(skill), after.mastery(skill)) {
        (:unknown, :fading(_)) => learned += 1
        (:fading(_), :permanent) => kept += 1
        (:fading(_), :unknown) => forgotten += 1
        else => {}
      }
    }
  }

  "Yesterday: {learned.with_noun("skill", "skills")} learned, {kept} made permanent, {forgotten} forgotten."
}

pub fn next_market(term: Term) -> Text {
  day = market_days.first_where(day => day >= term.day) else return "No more markets this term."
  names = term.pupils.filter(child => child.market_day == day).map(child => child.name)
  when = match day - term.day {
    0 => "today"
    1 => "tomorrow"
    else => "on day {day}"
  }

  "Away at the market {when}: {names.join(", ")}."
}
