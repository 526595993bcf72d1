// The state of the interface, and what the player can do to it. It knows nothing about the screen.
import ./class { PupilId, class_size, register }
import ./skills { Skill, skill_count }
import ./substitute
import ./term { Leader, Lesson, Term, everyone }

pub data App {
  class_number: Int,
  score_to_beat: Int,
  term: Term,
  // Each earlier morning, with the circles that were taught that day.
  past: List<Term> = [],
  // The cursor is on this pupil's row, in this skill's column.
  pupil: PupilId,
  skill: Skill,
  // Which of `leaders` is highlighted.
  choice: Size = 0,
  is_guide_open: Bool = false,
  is_confirming_quit: Bool = false,
}

pub fn App.new(class_number: Int) -> App {
  pupils = class.deal(class_number)
  term = Term.new(pupils)

  // The cursor starts where Enter will work, to show a new player how a circle is made.
  first_lesson = Lesson { leader: :teacher, skill: :letters }
  pupil = register.last_where(pupil => term.refusal(pupil, first_lesson) is none)
    else panic("five children have no permanent skill, and only three can't follow the teacher")
  App {
    class_number,
    score_to_beat: substitute.score_with(pupils),
    term,
    pupil,
    skill: first_lesson.skill,
  }
}

pub fn App.has_unfinished_term(self) -> Bool {
  has_begun = @term.day > 1 or @term.seats.any(seat => seat is not none)
  has_begun and not @term.is_over()
}

// The cursor wraps around at each edge of the register.
pub fn App.move_cursor(edit self, columns: Int, rows: Int) {
  @pupil = (@pupil + rows).floor_mod(class_size)
  @skill = Skill.all[(Int(@skill) + columns).floor_mod(skill_count)]
  @choice = 0
}

// Returns who could give the lesson under the cursor. The child's own circle comes first, and then
// others that are already open, since joining one takes nobody else's day.
pub fn App.leaders(self) -> List<Leader> {
  able = everyone.filter(leader => @term.refusal(@pupil, Lesson { leader, skill: @skill }) is none)
  able.sorted_by(leader => (@term.seats[@pupil]?.leader != leader, @term.topic(leader) is none))
}

pub fn App.choose_next_leader(edit self) {
  @choice = if @choice + 1 < @leaders().size { @choice + 1 } else { 0 }
}

// This does nothing if nobody can give the lesson. The screen already says why.
pub fn App.seat(edit self) {
  leader = @leaders().get(@choice) else return
  @term.seat(@pupil, Lesson { leader, skill: @skill }) catch _ {
    panic("only able leaders are offered")
  }

  @choice = 0
}

pub fn App.unseat(edit self) {
  @term.unseat(@pupil)
  @choice = 0
}

pub fn App.seat_the_rest(edit self) {
  substitute.seat_the_rest(edit @term)
  @choice = 0
}

pub fn App.teach(edit self) {
  @past.push(@term)
  @term.teach()
  @choice = 0
}

// Goes back to yesterday morning, with its circles as they were arranged.
pub fn App.undo_day(edit self) {
  @term = @past.pop() else return
  @choice = 0
}
