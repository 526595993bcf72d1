// A substitute teacher, who can finish a morning's plan and who sets the score to beat and the
// floor. They favor whoever has gained least, but never look past tonight, so a player who plans
// ahead can do better.
import ./class { Class, PupilId, class_size, register }
import ./knowledge { Activity }
import ./score
import ./skills { Skill }
import ./term { Leader, Lesson, Term, circle_size, everyone, is_open_to, is_same_morning }

data Proposal { lesson: Lesson, learners: List<PupilId>, value: Int }

// How much a point matters for each pupil.
type Urgency = List<Int>

// Finds circles for the children who are alone, and leaves everyone else where they are.
pub fn seat_the_rest(edit term: Term) {
  claim terminates
  claim is_same_morning(term, old term)
  claim keeps_seats(old term, term)
  claim leaves_nobody_out(term)

  gained = score.gains(term)
  best_gain = gained.max() else panic("a class isn't empty")
  urgency = gained.map(gain => 1 + best_gain - gain)
  lessons = everyone.flat_map(leader => Skill.all.map(skill => Lesson { leader, skill }))
  prove every leader: Leader { everyone.has(leader) }
  prove every lesson: Lesson { lessons.has(lesson) }
  loop {
    invariant is_same_morning(term, old term) and keeps_seats(old term, term)
    decreases unseated(term)

    proposals = lessons.filter_map(lesson => propose(term, lesson, urgency))
    prove every lesson in lessons {
      if has_takers(term, lesson) { not proposals.is_empty() }
    }

    best = proposals.max_by(proposal => proposal.value) else return
    seat_all(edit term, best)
  }
}

// Every learner has the same leader and topic as before, so every helper still has their circle.
pub spec fn keeps_seats(before: Term, after: Term) -> Bool {
  every pupil in 0..class_size {
    before.seats[pupil] is none or after.seats[pupil] == before.seats[pupil]
  }
}

// A child goes without a lesson only if none is open to them.
pub spec fn leaves_nobody_out(term: Term) -> Bool {
  every lesson: Lesson { not has_takers(term, lesson) }
}

spec fn has_takers(term: Term, lesson: Lesson) -> Bool {
  any pupil in 0..class_size {
    term.seats[pupil] is none and is_open_to(term, pupil, lesson)
  }
}

// Whether all of the proposal's learners can be seated, one after another.
spec fn fits(term: Term, proposal: Proposal) -> Bool {
  Proposal { lesson, learners, .. } = proposal
  1 <= learners.size <= free_places(term, lesson)
    and learners.all_distinct(pupil => pupil)
    and every pupil in learners {
      term.seats[pupil] is none and is_open_to(term, pupil, lesson)
    }
}

fn seat_all(edit term: Term, proposal: Proposal) {
  proved require fits(term, proposal)

  claim never panics
  claim is_same_morning(term, old term) and keeps_seats(old term, term)
  claim unseated(term) < unseated(old term)

  Proposal { lesson, learners, .. } = proposal
  for at, learner in learners {
    invariant every pupil in 0..class_size {
      if learners[..at].has(pupil) {
        term.seats[pupil] == lesson
      } else {
        term.seats[pupil] == (old term).seats[pupil]
      }
    }

    invariant free_places(term, lesson) == free_places(old term, lesson) - at

    spec before = term.seats
    prove before[learner] is none
    prove is_open_to(term, learner, lesson)
    term.seat(learner, lesson) catch _ { panic("a proposal fits its circle") }
    prove term.seats == before.with_item_at(learner, lesson)
  }
}

spec fn unseated(term: Term) -> Int { term.seats.count(seat => seat is none) }

spec fn free_places(term: Term, lesson: Lesson) -> Int {
  circle_size(term.pupils, lesson.leader) - term.seats.count(seat => seat == lesson)
}

// Fills the lesson's free places with the idle children who need it most.
fn propose(term: Term, lesson: Lesson, urgency: Urgency) -> Proposal? {
  claim (result is not none) == has_takers(term, lesson)
  claim if result is some(proposal) { fits(term, proposal) }

  able = register.filter(pupil => term.seats[pupil] is none and term.refusal(pupil, lesson) is none)
  if able.is_empty() { return none }

  values = register.map(pupil => if able.has(pupil) {
    urgency[pupil] * benefit(term, pupil, :learning(lesson.skill))
  } else {
    0
  })

  prove term.seats.with_item_at(able[0], none) == term.seats
  prove free_places(term, lesson) >= 1
  prove register.all_distinct(pupil => pupil)
  prove able.all_distinct(pupil => pupil)
  var learners = able.sorted_by(pupil => -values[pupil])
  prove learners.all_distinct(pupil => pupil)
  learners.truncate(lesson.leader.room(term.pupils) - term.seats.count(seat => seat == lesson))
  var value = learners.sum(pupil => values[pupil])
  if lesson.leader is :helper(helper) {
    value += urgency[helper] * benefit(term, helper, :explaining(lesson.skill))
  }

  Proposal { lesson, learners, value }
}

// Returns the points that this activity would add to the child's present plan.
fn benefit(term: Term, pupil: PupilId, activity: Activity) -> Int {
  score.points(term.pupils[pupil].knowledge.after(activity))
    - score.points(term.knowledge_tomorrow(pupil))
}

// Returns the term as it ends if the substitute teaches every day of it.
pub fn whole_term(pupils: Class) -> Term {
  var term = Term.new(pupils)
  while not term.is_over() {
    seat_the_rest(edit term)
    term.teach()
  }

  term
}
