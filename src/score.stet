// How far each pupil has come, and the score that follows from that.
import ./class { PupilId, class_size, register }
import ./knowledge { Knowledge, Mastery }
import ./skills { Skill, skill_count }
import ./term { Term }

// The points that each pupil has won since the first morning. Forgetting can make them negative.
pub type Gains = [Gain; class_size]
pub type Gain = Int where -2 * skill_count <= it <= 2 * skill_count

// The least that every pupil has to gain. Gaining nothing is never enough.
pub type Floor = Gain where it >= 1

table worth(mastery: Mastery) -> Int {
  :unknown   => 0
  :fading(_) => 1
  :permanent => 2
}

pub fn points(known: Knowledge) -> Int {
  claim result == skills_known(known) + skills_permanent(known)

  Skill.all.sum(skill => worth(known.mastery(skill)))
}

// A pupil gains a point for each skill more than they knew on the first morning, and another for
// each more that's permanent. Keep this apart from `worth` and `gains`, which it checks.
spec fn progress(term: Term, pupil: PupilId) -> Int {
  at_start = term.pupils_at_start[pupil].knowledge
  now = term.pupils[pupil].knowledge
  skills_known(now) - skills_known(at_start) + skills_permanent(now) - skills_permanent(at_start)
}

spec fn skills_known(known: Knowledge) -> Int {
  Skill.all.count(skill => known.mastery(skill) is not :unknown)
}

spec fn skills_permanent(known: Knowledge) -> Int {
  Skill.all.count(skill => known.mastery(skill) is :permanent)
}

// Returns the score as it stands this morning.
pub fn of(term: Term) -> Int {
  claim never panics

  // It's the progress of some three pupils, and no three have made less.
  claim any a in 0..class_size {
    any b in 0..class_size {
      any c in 0..class_size {
        are_distinct(a, b, c)
          and result == progress(term, a) + progress(term, b) + progress(term, c)
      }
    }
  }

  claim every a in 0..class_size {
    every b in 0..class_size {
      every c in 0..class_size {
        if are_distinct(a, b, c) {
          result <= progress(term, a) + progress(term, b) + progress(term, c)
        }
      }
    }
  }

  // The player gets no credit for what the children came with.
  claim if term.day == 1 { result == 0 }

  total(gains(term))
}

pub fn gains(term: Term) -> Gains {
  claim every pupil in 0..class_size { result[pupil] == progress(term, pupil) }

  var gained: Gains = [0; class_size]
  for pupil in register {
    gained[pupil] =
      points(term.pupils[pupil].knowledge) - points(term.pupils_at_start[pupil].knowledge)
  }

  gained
}

// Returns the lowest gain in this term, or 1 if that's less.
pub fn floor_set_by(term: Term) -> Floor {
  claim never panics
  claim result == 1 or any pupil in 0..class_size { result == progress(term, pupil) }
  claim every pupil in 0..class_size { result <= max(progress(term, pupil), 1) }

  gained = gains(term)
  max(gained[lowest_except(gained, [])], 1)
}

// Returns the pupils who are left behind, lowest first. A tie goes by the register.
pub fn under_floor(gained: Gains, floor: Floor) -> List<PupilId> {
  claim every pupil in 0..class_size { result.has(pupil) == (gained[pupil] < floor) }
  claim result.size == register.count(pupil => gained[pupil] < floor)
  claim every at in 1..result.size {
    (earlier, later) = (result[at - 1], result[at])
    gained[earlier] < gained[later] or (gained[earlier] == gained[later] and earlier < later)
  }

  register.filter(pupil => gained[pupil] < floor).sorted_by(pupil => gained[pupil])
}

// Returns the three pupils who gained least, lowest first. A tie goes by the register.
pub fn three_who_gained_least(gained: Gains) -> [PupilId; 3] {
  claim are_distinct(result[0], result[1], result[2])
  claim gained[result[0]] <= gained[result[1]] <= gained[result[2]]
  claim every pupil in 0..class_size { result.has(pupil) or gained[result[2]] <= gained[pupil] }

  first = lowest_except(gained, [])
  second = lowest_except(gained, [first])
  [first, second, lowest_except(gained, [first, second])]
}

// Whether this pupil is one of those three, or ties with one.
pub fn has_gained_least(gained: Gains, pupil: PupilId) -> Bool {
  // A pupil is left out only if three others gained less.
  claim result != any a in 0..class_size {
    any b in 0..class_size {
      any c in 0..class_size {
        are_distinct(a, b, c) and max(gained[a], max(gained[b], gained[c])) < gained[pupil]
      }
    }
  }

  gained[pupil] <= gained[three_who_gained_least(gained)[2]]
}

fn lowest_except(gained: Gains, taken: [PupilId]) -> PupilId {
  claim not taken.has(result)
  claim every pupil in 0..class_size { taken.has(pupil) or gained[result] <= gained[pupil] }

  register.filter(pupil => not taken.has(pupil)).min_by(pupil => gained[pupil])
    else panic("the class is larger than three")
}

fn total(gained: Gains) -> Int {
  claim never panics

  // The score is what some three pupils gained, and no three gained less.
  claim any a in 0..class_size {
    any b in 0..class_size {
      any c in 0..class_size {
        are_distinct(a, b, c) and result == gained[a] + gained[b] + gained[c]
      }
    }
  }

  claim every a in 0..class_size {
    every b in 0..class_size {
      every c in 0..class_size {
        if are_distinct(a, b, c) { result <= gained[a] + gained[b] + gained[c] }
      }
    }
  }

  [first, second, third] = three_who_gained_least(gained)
  gained[first] + gained[second] + gained[third]
}

spec fn are_distinct(a: Int, b: Int, c: Int) -> Bool { a != b and a != c and b != c }

pub proof fn progress_never_costs(less: Gains, more: Gains) {
  require every pupil in 0..class_size { less[pupil] <= more[pupil] }

  claim total(less) <= total(more)
}

// Any point that's lost by one of those who gained least costs the player.
pub proof fn neglect_costs(less: Gains, more: Gains, neglected: PupilId) {
  require every pupil in 0..class_size { less[pupil] <= more[pupil] }

  claim if less[neglected] < more[neglected] and has_gained_least(more, neglected) {
    total(less) < total(more)
  }
}

// However far the others go, they can't make up for the three who gained least.
pub proof fn others_cannot_make_up(less: Gains, more: Gains) {
  claim if every pupil in three_who_gained_least(less) { more[pupil] == less[pupil] } {
    total(more) <= total(less)
  }
}
