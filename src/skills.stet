// What the school teaches, and in what order.

// A skill comes after its prerequisites in this table.
pub table Skill | title: Str  | heading: Str {
  letters       | "Letters"   | "Let"
  reading       | "Reading"   | "Rea"
  writing       | "Writing"   | "Wri"
  counting      | "Counting"  | "Cou"
  sums          | "Sums"      | "Sum"
  times         | "Times"     | "Tim"
  fractions     | "Fractions" | "Fra"
  maps          | "Maps"      | "Map"
  accounts      | "Accounts"  | "Acc"
}

pub const skill_count = Skill.all.size

// Whether `base` is a prerequisite of `skill`, directly or through another.
pub table builds_on(skill: Skill, base: Skill) -> Bool {
  :reading   | :letters                     => true
  :writing   | :letters or :reading         => true
  :sums      | :counting                    => true
  :times     | :counting or :sums           => true
  :fractions | :counting or :sums or :times => true
  :maps      | :letters or :reading or :counting or :sums => true
  :accounts  | :letters or :reading or :writing or :counting or :sums or :times => true
  _          | _                            => false
}

// No skill waits on itself, so all of them can be learned.
claim every skill: Skill {
  every base: Skill {
    if builds_on(skill, base) { Int(base) < Int(skill) }
  }
}

// The table leaves out no prerequisite of a prerequisite.
claim every skill: Skill {
  every middle: Skill {
    every base: Skill {
      if builds_on(skill, middle) and builds_on(middle, base) { builds_on(skill, base) }
    }
  }
}

// Whether a lesson on this topic puts `skill` to use.
pub fn Skill.exercises(self, skill: Skill) -> Bool { self == skill or builds_on(self, skill) }

expect Skill.maps.exercises(:maps) and Skill.maps.exercises(:letters)
expect not Skill.maps.exercises(:writing) and not Skill.letters.exercises(:reading)
