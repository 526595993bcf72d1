// The opening screen, which gives the rules. The player can come back to it at any time.
import extra/tui { Frame, Style }
import ./ink
import ./knowledge { days_to_forget }
import ./term { older_helper_age, teacher_room, term_days }

const mountains = [
  `        /\        /\                                      /\              `,
  `   /\  /^^\  /\  /^^\                                /\  /^^\      ___|>  `,
  `__/  \/    \/  \/    \______________________________/  \/    \____/_n_\_____`,
]

const skill_chart = [
  "Letters  → Reading → Writing                  Reading + Sums  → Maps",
  "Counting → Sums    → Times → Fractions        Writing + Times → Accounts",
]

pub fn draw(edit frame: Frame) {
  for row, line in mountains { frame.put(2, row, line, Style { color: :cyan }) }
  frame.put(26, 1, "One Teacher, Twelve Pupils", ink.gold)

  var row = 4
  for (heading, text) in sections() {
    frame.put(2, row, heading, ink.gold)
    for line in text.lines() {
      frame.put(11, row, line, ink.plain)
      row += 1
    }
  }

  for index, line in skill_chart { frame.put(4, row + 1 + index, line, ink.good) }
}

fn sections() -> List<(Text, Text)> {
  circles = """
    You sit with one circle of {teacher_room} a day. What they learn, they can
    explain tomorrow: to two classmates, or to one if they're under {older_helper_age}.
    """
  language = """
    A lesson needs a shared language: Quechua, Aymara or Spanish.
    You have no Aymara, so some children depend on their classmates.
    """
  memory = """
    A skill is lost after {days_to_forget} days unused, and !1! marks its last day.
    A lesson (○) refreshes its skill and all that the skill builds on.
    Explaining <3> makes those permanent ★ for the helper.
    """
  markets = "Each child misses one day, which the Mkt column announces."
  scoring = """
    A skill is worth 1, or 2 if it's permanent. After {term_days} days, your
    score is the total gain of the three pupils who gained least ◂.
    """
  floor = """
    The floor is the lowest gain under the substitute, and at least +1.
    A child who ends below it is left behind, and then you can't win.
    """
  playing = """
    Arrows pick a child and a skill, Tab who teaches it, and Enter seats
    the child. x frees one, s lets a substitute seat the rest, t teaches
    the day, u takes a day back, and p puts back the circles you had.
    """
  [
    ("Circles", circles),
    ("Language", language),
    ("Memory", memory),
    ("Markets", markets),
    ("Score", scoring),
    ("Floor", floor),
    ("To play", playing),
  ]
}
