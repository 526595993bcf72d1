import ./classroom { screen_after }
import ./skills { Skill, builds_on }

// Returns the skills that the chart's arrows lead from, one step back from this skill.
fn charted_bases(skill: Skill) -> List<Skill> {
  var bases = List<Skill>()
  for line in skill_chart {
    var names = List<Text>(), is_after_arrow = false, is_after_plus = false
    for word in line.words() {
      if word != "→" and word != "+" {
        if is_after_arrow and word == skill.title {
          bases += Skill.all.filter(base => names.has(base.title))
        }

        if not is_after_plus { names.clear() }
        names.push(word)
      }

      (is_after_arrow, is_after_plus) = (word == "→", word == "+")
    }
  }

  bases
}

fn is_charted_above(skill: Skill, base: Skill) -> Bool {
  charted_bases(skill).any(step => step == base or is_charted_above(step, base))
}

test "the guide's chart shows exactly the prerequisites that the game enforces" {
  (skill, base) = (each(Skill.all), each(Skill.all))
  expect is_charted_above(skill, base) == builds_on(skill, base)
}

test "the guide covers the morning, which waits unchanged" {
  expect screen_after("?").contains("A lesson needs a shared language")
  expect screen_after("k\r?tsjx" + each("\r", " ", "?", "\x1b")) == screen_after("k\r")
}

test "the guide explains the floor, and still has room for its chart and its keys" {
  lines = screen_after("?").lines().map(line => "{line}")
  expect lines[14] == "Floor The floor is the lowest gain under the substitute, and at least +1."
  expect lines[15] == "A child who ends below it is left behind, and then you can't win."
  expect lines[21].ends_with("Accounts") and lines[23].starts_with("Enter to the classroom")
}

test "the guide names p, and leaves room for the notice of an unsaved book" {
  lines = screen_after("?").lines().map(line => "{line}")
  expect lines[18].ends_with("p puts back the circles you had.") and lines[22].is_empty()
}
