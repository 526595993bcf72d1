// A substitute teacher, who can finish a morning's plan and who sets the score to beat. They favor
// whoever is behind, but never look past tonight, so a player who plans ahead can do better.
import ./class { Class, PupilId, class_size, register }
import ./knowledge { Activity }
import ./score
import ./skills { Skill }
import ./term { Lesson, Term, everyone }

data Proposal { lesson: Lesson, learners: List<PupilId>, value: Int }

// How much a point matters for each pupil.
type Urgency = List<Int>

// Finds circles for the children who are alone, and leaves everyone else where they are.
pub fn seat_the_rest(edit term: Term) {
  gained = score.gains(term)
  best_gain = gained.max() else panic("a class isn't empty")
  urgency = gained.map(gain => 1 + best_gain - gain)
  lessons = everyone.flat_map(leader => Skill.all.map(skill => Lesson { leader, skill }))
  loop {
    proposals = lessons.filter_map(lesson => propose(term, lesson, urgency))
    best = proposals.max_by(proposal => proposal.value) else return
    for learner in best.learners {
      term.seat(learner, best.lesson) catch _ { panic("a proposal fits its circle") }
    }
  }
}

// Fills the lesson's free places with the idle children who need it most.
fn propose(term: Term, lesson: Lesson, urgency: Urgency) -> Proposal? {
  able = register.filter(pupil => term.seats[pupil] is none and term.refusal(pupil, lesson) is none)
  if able.is_empty() { return none }

  values = register.map(pupil => if able.has(pupil) {
    urgency[pupil] * benefit(term, pupil, :learning(lesson.skill))
  } else {
    0
  })

  var learners = able.sorted_by(pupil => -values[pupil])
  learners.truncate(lesson.leader.room(term.pupils) - term.learners(lesson.leader).size)
  var value = learners.sum(pupil => values[pupil])
  if lesson.leader is :helper(helper) {
    value += urgency[helper] * benefit(term, helper, :explaining(lesson.skill))
  }

  Proposal { lesson, learners, value }
}

// Returns the points that this activity would add to the child's present plan.
fn benefit(term: Term, pupil: PupilId, activity: Activity) -> Int {
  score.points(term.pupils[pupil].knowledge.after(activity))
    - score.points(term.knowledge_tomorrow(pupil))
}

fn whole_term(pupils: Class) -> Term {
  var term = Term.new(pupils)
  while not term.is_over() {
    seat_the_rest(edit term)
    term.teach()
  }

  term
}

pub fn score_with(pupils: Class) -> Int { score.of(whole_term(pupils)) }
