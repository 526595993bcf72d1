// A term in progress: the class, the day and this morning's circles. Every rule about who may learn
// from whom is here, and the other modules can change a term only through these methods.
import ./class { Class, Language, Pupil, PupilId, class_size, market_days, register }
import ./knowledge { Activity, Knowledge, days_to_forget, strength }
import ./skills { Skill, builds_on }

pub const term_days = 12
pub const teacher_languages: List<Language> = [:quechua, :spanish]
pub const teacher_room = 4

// From this age a helper can take two learners. A younger one takes one.
pub const older_helper_age = 9

// The day after the last is the day of the report.
pub type Day = Int where 1 <= it <= term_days + 1

// Every market falls within the term, and there's at least one morning's notice of it.
claim every day in market_days { 1 < day <= term_days }

pub type Leader = teacher | helper(PupilId)

pub const everyone: List<Leader> = [Leader.teacher] + register.map(pupil => Leader.helper(pupil))

// The children who have the same lesson make up a circle.
pub data Lesson { leader: Leader, skill: Skill }

// Each child's lesson for a day. A helper has none, and nor has a child who's left alone.
pub type Seats = [Lesson?; class_size]

pub type Refusal =
  | learner_away
  | not_ready
  | already_permanent
  | learner_is_helping
  | own_helper
  | helper_lacks_skill
  | no_shared_language
  | helper_away
  | helper_is_learning
  | other_topic
  | circle_full

pub type Term {
  pub readonly pupils: Class,
  pub readonly pupils_at_start: Class,
  pub readonly day: Day = 1,
  pub readonly seats: Seats = [none; class_size],
}
  claim every learner in 0..class_size {
    if @seats[learner] is some(lesson) { is_teachable(@pupils, @day, learner, lesson) }
  }

  // Nobody has a lesson on a skill that's already permanent.
  claim every learner in 0..class_size {
    if @seats[learner] is some(lesson) {
      @pupils[learner].knowledge.mastery(lesson.skill) is not :permanent
    }
  }

  // Nobody leads two circles, not even the teacher.
  claim every first in 0..class_size {
    every second in 0..class_size {
      if @seats[first] is some(one) and @seats[second] is some(other) {
        one.leader != other.leader or one.skill == other.skill
      }
    }
  }

  // A helper isn't also a learner.
  claim every learner in 0..class_size {
    if @seats[learner] is some(lesson) and lesson.leader is :helper(helper) {
      @seats[helper] is none
    }
  }

  // No circle is over its size.
  claim every lesson: Lesson {
    @seats.count(seat => seat == lesson) <= circle_size(@pupils, lesson.leader)
  }

  // Gains are measured from the class as it was on the first morning.
  claim if @day == 1 { @pupils == @pupils_at_start }
  claim every method { @pupils_at_start == old @pupils_at_start }

  // Only knowledge has changed since then, so each absence is the one that was announced.
  claim every pupil in 0..class_size {
    @pupils[pupil] == Pupil { ..@pupils_at_start[pupil], knowledge: @pupils[pupil].knowledge }
  }

  // Arranging circles teaches nobody, and takes no time.
  claim every method except [teach] { is_same_morning(self, old self) }

// Whether these differ in nothing but who sits where.
pub spec fn is_same_morning(one: Term, other: Term) -> Bool {
  one.day == other.day
    and one.pupils == other.pupils
    and one.pupils_at_start == other.pupils_at_start
}

pub spec fn is_morning_after(today: Term, yesterday: Term) -> Bool {
  not yesterday.is_over() and is_same_morning(today, yesterday.tomorrow())
}

// This is the spec's rule in its own words. Keep it apart from `refusal`, which it checks.
spec fn is_teachable(pupils: Class, day: Day, learner: PupilId, lesson: Lesson) -> Bool {
  child = pupils[learner]
  is_ready = every base: Skill {
    if builds_on(lesson.skill, base) { child.knowledge.has(base) }
  }

  is_understood = match lesson.leader {
    :teacher => any language in child.languages { teacher_languages.has(language) }
    :helper(helper) => helper != learner
      and pupils[helper].market_day != day
      and pupils[helper].knowledge.has(lesson.skill)
      and any language in child.languages { pupils[helper].languages.has(language) }
  }

  child.market_day != day and is_ready and is_understood
}

// Whether this child may take a seat in this lesson, in a new circle or in one that's already open.
// Keep it apart from `refusal` too.
pub spec fn is_open_to(term: Term, learner: PupilId, lesson: Lesson) -> Bool {
  others = term.seats.with_item_at(learner, none)
  has_more_to_gain = term.pupils[learner].knowledge.mastery(lesson.skill) is not :permanent
  is_helping = any seat in term.seats { seat?.leader == :helper(learner) }
  is_leader_learning = lesson.leader is :helper(helper) and term.seats[helper] is not none
  is_on_topic = every seat in others { seat?.leader != lesson.leader or seat == lesson }
  has_room = others.count(seat => seat == lesson) < circle_size(term.pupils, lesson.leader)

  is_teachable(term.pupils, term.day, learner, lesson)
    and has_more_to_gain
    and not is_helping
    and not is_leader_learning
    and is_on_topic
    and has_room
}

// These are README.md's numbers, written out so that they check `Leader.room` and its constants.
pub spec fn circle_size(pupils: Class, leader: Leader) -> Int {
  match leader {
    :teacher => 4
    :helper(helper) if pupils[helper].age < 9 => 1
    :helper(_) => 2
  }
}

// Returns how many learners this leader's circle holds.
pub fn Leader.room(self, pupils: Class) -> Int {
  match self {
    :teacher => teacher_room
    :helper(helper) => if pupils[helper].age >= older_helper_age { 2 } else { 1 }
  }
}

pub fn Term.new(take pupils: Class) -> Term {
  claim result.day == 1 and result.pupils == old pupils
  claim every seat in result.seats { seat is none }

  Term { pupils_at_start: pupils, pupils }
}

pub fn Term.is_over(self) -> Bool { @day > term_days }

pub fn Term.has_circles(self) -> Bool { @seats.any(seat => seat is not none) }

pub fn Term.name(self, leader: Leader) -> Str {
  match leader {
    :teacher => "Teacher"
    :helper(helper) => @pupils[helper].name
  }
}

pub fn Term.is_away(self, pupil: PupilId) -> Bool {
  claim result == (@pupils_at_start[pupil].market_day == @day)
  claim if result { market_days.has(@day) }

  @pupils[pupil].market_day == @day
}

// Returns what this leader's circle is about, or none if they have no learners.
pub fn Term.topic(self, leader: Leader) -> Skill? {
  seat = try @seats.first_where(seat => seat?.leader == leader)
  seat?.skill
}

pub fn Term.learners(self, leader: Leader) -> List<PupilId> {
  register.filter(pupil => @seats[pupil]?.leader == leader)
}

pub fn Term.shared_language(self, learner: PupilId, leader: Leader) -> Language? {
  @pupils[learner].languages.first_where(language => match leader {
    :teacher => teacher_languages.has(language)
    :helper(helper) => @pupils[helper].languages.has(language)
  })
}

// Returns why this child can't study the skill today, whoever would teach it.
pub fn Term.learner_refusal(self, learner: PupilId, skill: Skill) -> Refusal? {
  known = @pupils[learner].knowledge
  if @is_away(learner) { return :learner_away }
  if not known.is_ready_for(skill) { return :not_ready }
  if known.mastery(skill) is :permanent { return :already_permanent }
  if @topic(:helper(learner)) is not none { return :learner_is_helping }
  none
}

// Returns why this child can't have this lesson. They'd leave their present seat for it, so that
// seat is never in the way.
pub fn Term.refusal(self, learner: PupilId, lesson: Lesson) -> Refusal? {
  claim (result is none) == is_open_to(self, learner, lesson)

  if @learner_refusal(learner, lesson.skill) is some(reason) { return reason }
  if @shared_language(learner, lesson.leader) is none { return :no_shared_language }
  if lesson.leader is :helper(helper) {
    if helper == learner { return :own_helper }
    if not @pupils[helper].knowledge.has(lesson.skill) { return :helper_lacks_skill }
    if @is_away(helper) { return :helper_away }
    if @seats[helper] is not none { return :helper_is_learning }
  }

  var others = copy @seats
  others[learner] = none
  if others.any(seat => seat?.leader == lesson.leader and seat != lesson) { return :other_topic }
  if others.count(seat => seat == lesson) >= lesson.leader.room(@pupils) { return :circle_full }
  none
}

pub fn Term.seat(edit self, learner: PupilId, lesson: Lesson) {
  claim if succeeds { @seats[learner] == lesson } else { self == old self }
  claim every other in 0..class_size { other == learner or @seats[other] == (old @seats)[other] }

  // A child gets any seat that's open to them, and no other.
  claim succeeds == is_open_to(old self, learner, lesson)

  if @refusal(learner, lesson) is some(reason) { fail reason }
  @seats[learner] = lesson
}

// Seats a whole morning's circles, or fails if the rules refuse any of the seats.
pub fn Term.arrange(edit self, seats: Seats) {
  require @seats.all(seat => seat is none)

  claim if succeeds { @seats == seats }

  // It accepts any circles that this morning could have.
  claim every played: Term {
    if is_same_morning(played, old self) and played.seats == seats { succeeds }
  }

  for learner, seat in seats {
    invariant every pupil in 0..class_size {
      @seats[pupil] == if pupil < learner { seats[pupil] } else { none }
    }

    if seat is some(lesson) {
      prove every played: Term {
        if is_same_morning(played, self) and played.seats == seats {
          is_open_to(self, learner, lesson)
        }
      } by {
        rest_is_open(self, played, learner, lesson)
      }

      @seat(learner, lesson)
    }
  }
}

// Gives each child who has no seat the one that they have in `seats`, in register order. The
// morning may have changed since those were arranged, so a seat that the rules now refuse is passed
// over.
pub fn Term.put_back(edit self, seats: Seats) {
  claim never panics
  claim puts_back(old self, self, seats)

  for learner, seat in seats {
    invariant every pupil in 0..class_size {
      if pupil < learner {
        is_put_back(old self, self, pupil, seats[pupil])
      } else {
        @seats[pupil] == (old @seats)[pupil]
      }
    }

    if @seats[learner] is none and seat is some(lesson) and @refusal(learner, lesson) is none {
      @seats[learner] = lesson
    }
  }
}

// A child who had a seat keeps it. Any other has their old one, unless that isn't open to them.
pub spec fn puts_back(before: Term, after: Term, seats: Seats) -> Bool {
  every pupil in 0..class_size { is_put_back(before, after, pupil, seats[pupil]) }
}

spec fn is_put_back(before: Term, after: Term, pupil: PupilId, seat: Lesson?) -> Bool {
  if before.seats[pupil] is none and seat is some(lesson) {
    after.seats[pupil] == lesson
      or (after.seats[pupil] is none and not is_open_to(after, pupil, lesson))
  } else {
    after.seats[pupil] == before.seats[pupil]
  }
}

// An empty morning gets back all of the circles that were arranged on it.
pub proof fn all_are_put_back(empty: Term, after: Term, played: Term) {
  require not empty.has_circles() and is_same_morning(played, after)
  require puts_back(empty, after, played.seats)

  claim after.seats == played.seats

  prove every pupil in 0..class_size { after.seats[pupil] == played.seats[pupil] } by {
    if played.seats[pupil] is some(lesson) { rest_is_open(after, played, pupil, lesson) }
  }
}

// With only some of a morning's children seated, each of the others can still take their seat.
proof fn rest_is_open(some_seated: Term, all_seated: Term, learner: PupilId, lesson: Lesson) {
  require is_same_morning(all_seated, some_seated) and all_seated.seats[learner] == lesson
  require every pupil in 0..class_size {
    some_seated.seats[pupil] is none or some_seated.seats[pupil] == all_seated.seats[pupil]
  }

  claim is_open_to(some_seated, learner, lesson)

  prove some_seated.seats.with_item_at(learner, none).count(seat => seat == lesson)
    < all_seated.seats.count(seat => seat == lesson)
}

// Takes a child out of their circle. If they lead it, it breaks up.
pub fn Term.unseat(edit self, pupil: PupilId) {
  claim frees_only(old self, self, pupil)

  @seats[pupil] = none
  for edit seat in @seats {
    if seat?.leader == :helper(pupil) { seat = none }
  }
}

// The child and their own learners lose their seats, and nobody else does.
pub spec fn frees_only(before: Term, after: Term, pupil: PupilId) -> Bool {
  every other, seat in before.seats {
    if other == pupil or seat?.leader == :helper(pupil) {
      after.seats[other] is none
    } else {
      after.seats[other] == seat
    }
  }
}

pub fn Term.activity(self, pupil: PupilId) -> Activity {
  if @seats[pupil] is some(lesson) { return :learning(lesson.skill) }
  if @topic(:helper(pupil)) is some(skill) { :explaining(skill) } else { :idle }
}

// Returns what this child will know tomorrow, if the circles stay as they are.
pub fn Term.knowledge_tomorrow(self, pupil: PupilId) -> Knowledge {
  @pupils[pupil].knowledge.after(@activity(pupil))
}

// Holds all of the day's lessons at once, and moves on to the next morning.
pub fn Term.teach(edit self) {
  require not @is_over()

  claim never panics
  claim @pupils_at_start == old @pupils_at_start
  claim @day == old @day + 1 and every seat in @seats { seat is none }

  // Only knowledge changes, so the absences stay as they were announced.
  claim every pupil in 0..class_size {
    @pupils[pupil] == Pupil { ..(old @pupils)[pupil], knowledge: @pupils[pupil].knowledge }
  }

  claim every pupil in 0..class_size {
    every skill: Skill {
      before = (old @pupils)[pupil].knowledge.mastery(skill)
      after = @pupils[pupil].knowledge.mastery(skill)
      seat = (old @seats)[pupil]

      // A new skill comes only from a lesson on it that the spec allows.
      is_earned = before is not :unknown
        or after is :unknown
        or (seat is some(lesson)
          and lesson.skill == skill
          and is_teachable(old @pupils, old @day, pupil, lesson))

      // Only explaining makes a skill permanent, and then it stays so.
      is_kept = (after is :permanent) == (before is :permanent or explains(old self, pupil, skill))

      // Any other skill is fresh again if a lesson used it, and a day nearer to being lost if not.
      is_used = seat is some(lesson) and (lesson.skill == skill or builds_on(lesson.skill, skill))
      is_aged = after is :permanent
        or strength(after) == if is_used { days_to_forget } else { max(strength(before) - 1, 0) }

      is_earned and is_kept and is_aged
    }
  }

  // A child who sat through a lesson knows it tomorrow, and one who was away is no further on.
  claim every pupil in 0..class_size {
    if (old @seats)[pupil] is some(lesson) { @pupils[pupil].knowledge.has(lesson.skill) }
  }

  claim every pupil, child in old @pupils {
    if child.market_day == old @day {
      every skill: Skill {
        strength(@pupils[pupil].knowledge.mastery(skill))
          <= strength(child.knowledge.mastery(skill))
      }
    }
  }

  pupils: Class = List.filled_by(class_size, pupil => Pupil {
    ..@pupils[pupil],
    knowledge: @knowledge_tomorrow(pupil),
  })

  self = Term { pupils, pupils_at_start: @pupils_at_start, day: @day + 1 }
}

// Returns the next morning, if the circles stay as they are.
pub fn Term.tomorrow(self) -> Term {
  require not @is_over()

  claim never panics
  claim every seat in result.seats { seat is none }

  var next = copy self
  next.teach()
  next
}

spec fn explains(term: Term, helper: PupilId, skill: Skill) -> Bool {
  any seat in term.seats {
    seat is some(lesson)
      and lesson.leader == :helper(helper)
      and (lesson.skill == skill or builds_on(lesson.skill, skill))
  }
}
