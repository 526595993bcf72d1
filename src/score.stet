// How far each pupil has come, and the score that follows from that.
import ./class { PupilId, class_size, register }
import ./knowledge { Knowledge, Mastery }
import ./skills { Skill }
import ./term { Term }

// The points that each pupil has won since the first morning. Forgetting can make them negative.
pub type Gains = [Int; class_size]

table worth(mastery: Mastery) -> Int {
  :unknown   => 0
  :fading(_) => 1
  :permanent => 2
}

pub fn points(known: Knowledge) -> Int { Skill.all.sum(skill => worth(known.mastery(skill))) }

pub fn gains(term: Term) -> Gains {
  var gained = [0; class_size]
  for pupil in register {
    gained[pupil] =
      points(term.pupils[pupil].knowledge) - points(term.pupils_at_start[pupil].knowledge)
  }

  gained
}

// Returns the three pupils who gained least, lowest first. A tie goes by the register.
pub fn furthest_behind(gained: Gains) -> [PupilId; 3] {
  first = lowest_except(gained, [])
  second = lowest_except(gained, [first])
  [first, second, lowest_except(gained, [first, second])]
}

// Whether this pupil is one of those three, or ties with one.
pub fn is_behind(gained: Gains, pupil: PupilId) -> Bool {
  gained[pupil] <= gained[furthest_behind(gained)[2]]
}

fn lowest_except(gained: Gains, taken: [PupilId]) -> PupilId {
  claim not taken.has(result)
  claim every pupil in 0..class_size { taken.has(pupil) or gained[result] <= gained[pupil] }

  register.filter(pupil => not taken.has(pupil)).min_by(pupil => gained[pupil])
    else panic("the class is larger than three")
}

pub fn total(gained: Gains) -> Int {
  // The score is what some three pupils gained, and no three gained less.
  claim any a in 0..class_size {
    any b in 0..class_size {
      any c in 0..class_size {
        are_distinct(a, b, c) and result == gained[a] + gained[b] + gained[c]
      }
    }
  }

  claim every a in 0..class_size {
    every b in 0..class_size {
      every c in 0..class_size {
        if are_distinct(a, b, c) { result <= gained[a] + gained[b] + gained[c] }
      }
    }
  }

  [first, second, third] = furthest_behind(gained)
  gained[first] + gained[second] + gained[third]
}

spec fn are_distinct(a: Int, b: Int, c: Int) -> Bool { a != b and a != c and b != c }

pub proof fn progress_never_costs(less: Gains, more: Gains) {
  require every pupil in 0..class_size { less[pupil] <= more[pupil] }

  claim total(less) <= total(more)
}
