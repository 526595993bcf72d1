// The state of the interface, and what the player can do to it. It knows nothing about the screen.
import ./class { PupilId, class_size }
import ./skills { Skill, skill_count }
import ./term { Term }

pub data App {
  class_number: Int,
  term: Term,
  // The cursor is on this pupil's row, in this skill's column.
  pupil: PupilId = 0,
  skill: Skill = :letters,
}

pub fn App.new(class_number: Int) -> App {
  App { class_number, term: Term.new(class.deal(class_number)) }
}

// The cursor wraps around at each edge of the register.
pub fn App.move_cursor(edit self, columns: Int, rows: Int) {
  @pupil = (@pupil + rows).floor_mod(class_size)
  @skill = Skill.all[(Int(@skill) + columns).floor_mod(skill_count)]
}
