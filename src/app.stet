// The term that's open, and what the player can do to it. It knows nothing about the screen.
import ./class { PupilId, class_size, register }
import ./diary { Diary }
import ./score
import ./skills { Skill, skill_count }
import ./substitute
import ./term {
  Day, Leader, Lesson, Seats, Term, all_are_put_back, everyone, frees_only, is_morning_after,
  is_open_to, is_same_morning, puts_back,
}

part theorems/app

pub type App {
  pub readonly class_number: Int,
  pub readonly score_to_beat: Int,
  pub readonly floor: score.Floor,
  pub readonly term: Term,
  // Each earlier morning, with the circles that were taught that day.
  pub readonly past: List<Term> = [],
  // The circles that each day had when the player last went back from it with anyone seated. They
  // aren't in the diary, so they last only while this term stays open.
  pub readonly remembered: Map<Day, Seats> = Map(),
  // Those whom putting circles back has left without a seat, until the circles or the day change.
  pub readonly not_put_back: List<PupilId> = [],
  // The cursor is on this pupil's row, in this skill's column.
  pub readonly pupil: PupilId,
  pub readonly skill: Skill,
  // Which of `leaders` is highlighted.
  pub readonly choice: Size = 0,
}
  // The past has every earlier day, and teaching each one gave the morning after it.
  claim @past.size == @term.day - 1
  claim every at, morning in @past {
    morning.day == at + 1 and morning.pupils_at_start == @term.pupils_at_start
  }

  claim every later in 1..@past.size { is_morning_after(@past[later], @past[later - 1]) }
  claim if @past.last() is some(yesterday) { is_morning_after(@term, yesterday) }

  // No move within a term swaps the class, or changes the score to beat or the floor.
  claim every method {
    @class_number == old @class_number
      and @score_to_beat == old @score_to_beat
      and @floor == old @floor
      and @term.pupils_at_start == (old @term).pupils_at_start
  }

  // Only teaching and going back change the day, or what anyone knows.
  claim every method except [teach, undo_day, change_term] {
    @past == old @past and is_same_morning(@term, old @term)
  }

  // Looking around moves nobody.
  claim every method except [seat, unseat, seat_the_rest, put_back, teach, undo_day, change_term] {
    @term == old @term
  }

  // Only going back changes what's remembered.
  claim every method except [undo_day] { identical(@remembered, old @remembered) }

  // Those who weren't put back are listed for just as long as the circles and the day stay the
  // same.
  claim every method except [put_back] {
    if @term == old @term { @not_put_back == old @not_put_back } else { @not_put_back.is_empty() }
  }

  // So the list never has a child who's seated, or who has no seat remembered for today.
  claim every pupil in @not_put_back { is_left_out(@term, @remembered.get(@term.day), pupil) }

spec fn is_left_out(term: Term, remembered: Seats?, pupil: PupilId) -> Bool {
  remembered is some(seats) and seats[pupil] is not none and term.seats[pupil] is none
}

pub fn App.new(class_number: Int) -> App {
  claim result.class_number == class_number and result.remembered.is_empty()
  claim result.term == Term.new(class.deal(class_number))
  claim result.score_to_beat == score.of(substitute.whole_term(class.deal(class_number)))
  claim result.floor == score.floor_set_by(substitute.whole_term(class.deal(class_number)))

  pupils = class.deal(class_number)
  term = Term.new(pupils)
  substitutes_term = substitute.whole_term(pupils)

  // The cursor starts where Enter will work, to show a new player how a circle is made.
  first_lesson = Lesson { leader: :teacher, skill: :letters }
  pupil = register.last_where(pupil => term.refusal(pupil, first_lesson) is none)
    else panic("five children have no permanent skill, and only three can't follow the teacher")
  App {
    class_number,
    score_to_beat: score.of(substitutes_term),
    floor: score.floor_set_by(substitutes_term),
    term,
    pupil,
    skill: first_lesson.skill,
  }
}

// Takes a term up where its diary ends. It fails if the rules don't allow that term.
pub fn App.resume(class_number: Int, days: Diary) -> App {
  claim if succeeds {
    result.class_number == class_number and result.diary() == days and result.remembered.is_empty()
  }

  fresh = App.new(class_number)
  var past = diary.replay(fresh.term.pupils, days)
  term = past.pop() else panic("a diary has at least today")
  App { ..fresh, term, past }
}

// Returns what `resume` needs, or none if there's no unfinished term to take up.
pub fn App.diary(self) -> Diary? {
  if not @has_unfinished_term() { return none }
  @past.map(morning => morning.seats) + [@term.seats]
}

pub fn App.has_unfinished_term(self) -> Bool {
  has_begun = @term.day > 1 or @term.has_circles()
  has_begun and not @term.is_over()
}

// The cursor wraps around at each edge of the register.
pub fn App.move_cursor(edit self, columns: Int, rows: Int) {
  @pupil = (@pupil + rows).floor_mod(class_size)
  @skill = Skill.all[(Int(@skill) + columns).floor_mod(skill_count)]
  @choice = 0
}

// Returns who could give the lesson under the cursor. The child's own circle comes first, and then
// others that are already open, since joining one takes nobody else's day.
pub fn App.leaders(self) -> List<Leader> {
  claim every leader: Leader {
    result.has(leader) == is_open_to(@term, @pupil, Lesson { leader, skill: @skill })
  }

  able = everyone.filter(leader => @term.refusal(@pupil, Lesson { leader, skill: @skill }) is none)
  able.sorted_by(leader => (@term.seats[@pupil]?.leader != leader, @term.topic(leader) is none))
}

pub fn App.choose_next_leader(edit self) {
  @choice = if @choice + 1 < @leaders().size { @choice + 1 } else { 0 }
}

// Every move changes the term through here, so that the past, the list of those who weren't put
// back and the highlighted leader follow it. `next` is this morning, tomorrow's or yesterday's.
fn App.change_term(edit self, take next: Term) {
  proved require is_same_morning(next, @term)
    or is_morning_after(next, @term)
    or @past.last() == next

  if next.day > @term.day { @past.push(@term) }
  if next.day < @term.day { _ = @past.pop() }
  if next != @term { @not_put_back.clear() }
  @term = next
  @choice = 0
}

// This does nothing if nobody can give the lesson. The screen already says why.
pub fn App.seat(edit self) {
  claim never panics

  // The child under the cursor joins the highlighted leader, and nobody else moves.
  claim if (old self).leaders().get(old @choice) is some(leader) {
    @term.seats == (old @term).seats.with_item_at(old @pupil, Lesson { leader, skill: old @skill })
  } else {
    identical(self, old self)
  }

  leader = @leaders().get(@choice) else return
  var next = copy @term
  next.seat(@pupil, Lesson { leader, skill: @skill }) catch _ {
    panic("only able leaders are offered")
  }

  @change_term(next)
}

pub fn App.unseat(edit self) {
  claim frees_only(old @term, @term, old @pupil)

  var next = copy @term
  next.unseat(@pupil)
  @change_term(next)
}

pub fn App.seat_the_rest(edit self) {
  claim substitute.keeps_seats(old @term, @term) and substitute.leaves_nobody_out(@term)

  var next = copy @term
  substitute.seat_the_rest(edit next)
  @change_term(next)
}

pub fn App.remembered_today(self) -> Seats? { @remembered.get(@term.day) }

pub fn App.put_back(edit self) {
  claim never panics
  claim if @remembered.get(@term.day) is some(seats) {
    puts_back(old @term, @term, seats)
  } else {
    identical(self, old self)
  }

  // Every child with a remembered seat is now seated or listed, and nobody else is listed.
  claim every pupil in 0..class_size {
    @not_put_back.has(pupil) == is_left_out(@term, @remembered.get(@term.day), pupil)
  }

  wanted = @remembered_today() else return
  var next = copy @term
  next.put_back(wanted)
  if next != @term { @change_term(next) }  // If it seats nobody, the highlighted leader stays.
  @not_put_back = register.filter(pupil => wanted[pupil] is not none and @term.seats[pupil] is none)
}

pub fn App.teach(edit self) {
  proved require not @term.is_over()

  claim @past == old @past + [old @term]
  claim every seat in @term.seats { seat is none }

  @change_term(@term.tomorrow())
}

// Goes back to yesterday morning, with its circles as they were arranged, and remembers today's.
pub fn App.undo_day(edit self) {
  claim if (old @term).day > 1 { @past + [@term] == old @past } else { identical(self, old self) }

  // The morning that's left is remembered if anyone is seated, and no other day's circles change.
  claim every day: Day {
    is_left = 1 < day
      and day == (old @term).day
      and any seat in (old @term).seats { seat is not none }
    @remembered.get(day) == if is_left { (old @term).seats } else { (old @remembered).get(day) }
  }

  yesterday = @past.last() else return
  left = @term
  @change_term(yesterday)
  if left.has_circles() { @remembered[left.day] = left.seats }
}
