// The panel that says who can teach the skill under the cursor, and why the others can't.
import extra/tui { Frame, Run, Style }
import ./app { App }
import ./class { register }
import ./ink
import ./skills { Skill, builds_on }
import ./term { Lesson, Refusal, everyone }

const text_rows = 4

table explanation(reason: Refusal) -> Str {
  :learner_away or :helper_away => "at the market"
  :not_ready                    => "not ready for it"
  :already_permanent            => "already sure of it"
  :learner_is_helping           => "leading a circle. Press x to break it up"
  :own_helper                   => "the learner"
  :helper_lacks_skill           => "new to it"
  :no_shared_language           => "no shared language"
  :helper_is_learning           => "in a lesson"
  :other_topic                  => "on another topic"
  :circle_full                  => "circle full"
}

pub fn draw(edit frame: Frame, top: Int, app: App) {
  name = app.term.pupils[app.pupil].name
  frame.put(0, top, "─".repeat(ink.columns), ink.faint)
  frame.put(1, top, " {name} · {app.skill.title} ", ink.strong)
  frame.append("· {describe_mastery(app)} ", ink.plain)

  as_learner: List<Run> = match app.term.learner_refusal(app.pupil, app.skill) {
    some(reason) => [Run { text: "{name} is {explanation(reason)}." }]
    none => offers(app) + obstacles(app)
  }

  rows = wrap_to_fit(as_learner + as_helper(app))
  for index, row in rows.first_items(text_rows) { frame.put_row(1, top + 1 + index, row) }
}

// Each part begins a row of its own, unless that would push the last one off the panel.
fn wrap_to_fit(runs: [Run]) -> List<List<Run>> {
  width = ink.columns - 2
  rows = tui.wrap(runs, width)
  if rows.size <= text_rows { return rows }
  tui.wrap(runs.map(run => Run { ..run, text: run.text.replace("\n", " · ") }), width)
}

fn describe_mastery(app: App) -> Text {
  known = app.term.pupils[app.pupil].knowledge
  missing = Skill.all.filter(base => builds_on(app.skill, base) and not known.has(base))
  match known.mastery(app.skill) {
    :permanent => "permanent"
    :fading(1) => "forgotten tonight unless it's used"
    :fading(days_left) => "forgotten in {days_left} days unless it's used"
    :unknown if missing.is_empty() => "ready to learn"
    :unknown => "needs {missing.map(base => base.title).join(", ")}"
  }
}

fn offers(app: App) -> List<Run> {
  leaders = app.leaders()
  if leaders.is_empty() { return [Run { text: "Nobody can give this lesson now." }] }

  var runs: List<Run> = [Run { text: "Learn from:" }]
  for index, leader in leaders {
    name = app.term.name(leader)
    runs.push(Run { text: " " })
    runs.push(
      if index == app.choice {
        Run { text: "[{name}]", style: Style { ..ink.helping, reverse: true } }
      } else {
        Run { text: name, style: ink.helping }
      }
    )
  }

  runs
}

// Lists those who know the skill but can't pass it on, by their reasons.
fn obstacles(app: App) -> List<Run> {
  var names = Map<Refusal, List<Text>>()
  for leader in everyone {
    if leader is :helper(helper)
        and (helper == app.pupil or not app.term.pupils[helper].knowledge.has(app.skill)) {
      continue
    }

    if app.term.refusal(app.pupil, Lesson { leader, skill: app.skill }) is some(reason) {
      names.get_or_insert(reason, []).push(app.term.name(leader))
    }
  }

  if names.is_empty() { return [] }
  groups = names.map((reason, group) => "{group.join(", ")} ({explanation(reason)})")
  [Run { text: "\nNot from: {groups.join("; ")}", style: ink.faint }]
}

// Lists the classmates to whom this child could bring the skill for the first time.
fn as_helper(app: App) -> List<Run> {
  lesson = Lesson { leader: :helper(app.pupil), skill: app.skill }
  able = register.filter(
    pupil => app.term.seats[pupil] != lesson and app.term.refusal(pupil, lesson) is none
  )
  newcomers =
    able.map(pupil => app.term.pupils[pupil]).filter(child => not child.knowledge.has(app.skill))
  if newcomers.is_empty() { return [] }
  names = newcomers.map(child => child.name).join(", ")
  [Run { text: "\nCould pass it on to: {names}", style: ink.good }]
}
