import ./skills { Skill, builds_on }

// Returns the skills that the chart's arrows lead from, one step back from this skill.
fn charted_bases(skill: Skill) -> List<Skill> {
  var bases = List<Skill>()
  for line in skill_chart {
    var names = List<Text>(), is_after_arrow = false, is_after_plus = false
    for word in line.words() {
      if word != "→" and word != "+" {
        if is_after_arrow and word == skill.title {
          bases += Skill.all.filter(base => names.has(base.title))
        }

        if not is_after_plus { names.clear() }
        names.push(word)
      }

      (is_after_arrow, is_after_plus) = (word == "→", word == "+")
    }
  }

  bases
}

fn is_charted_above(skill: Skill, base: Skill) -> Bool {
  charted_bases(skill).any(step => step == base or is_charted_above(step, base))
}

test "the guide's chart shows exactly the prerequisites that the game enforces" {
  (skill, base) = (each(Skill.all), each(Skill.all))
  expect is_charted_above(skill, base) == builds_on(skill, base)
}
