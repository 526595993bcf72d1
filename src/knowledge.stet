// What one child knows, and how a day changes that.
import ./skills { Skill, builds_on, skill_count }

// A skill that isn't permanent is forgotten after this many days in a row without use.
pub const days_to_forget = 3

pub type DaysLeft = Int where 1 <= it <= days_to_forget
pub type Mastery = unknown | fading(DaysLeft) | permanent

// How a child spends a day. A child who's at the market is idle too.
pub type Activity = idle | learning(Skill) | explaining(Skill)

pub type Knowledge { masteries: [Mastery; skill_count] }
  // A prerequisite lasts at least as long as any skill that builds on it.
  claim every skill: Skill {
    every base: Skill {
      if builds_on(skill, base) {
        strength(@masteries[Int(base)]) >= strength(@masteries[Int(skill)])
      }
    }
  }

// Orders masteries by how long they last.
pub spec fn strength(mastery: Mastery) -> Int {
  match mastery {
    :unknown => 0
    :fading(days_left) => days_left
    :permanent => days_to_forget + 1
  }
}

pub fn Knowledge.new() -> Knowledge { Knowledge { masteries: [Mastery.unknown; skill_count] } }

pub fn Knowledge.mastery(self, skill: Skill) -> Mastery { @masteries[Int(skill)] }

pub fn Knowledge.has(self, skill: Skill) -> Bool { @mastery(skill) is not :unknown }

pub fn Knowledge.is_ready_for(self, skill: Skill) -> Bool {
  claim result == every base: Skill {
    if builds_on(skill, base) { @has(base) }
  }

  Skill.all.all(base => not builds_on(skill, base) or @has(base))
}

pub fn Knowledge.allows(self, activity: Activity) -> Bool {
  match activity {
    :idle => true
    :learning(topic) => @is_ready_for(topic)
    :explaining(topic) => @has(topic)
  }
}

// Returns what the child knows on the morning after a day that's spent this way.
pub fn Knowledge.after(self, activity: Activity) -> Knowledge {
  require @allows(activity)

  claim every skill: Skill {
    result.mastery(skill) == overnight(@mastery(skill), skill, activity)
  }

  var masteries = copy @masteries
  for skill in Skill.all {
    masteries[Int(skill)] = overnight(@mastery(skill), skill, activity)
  }

  Knowledge { masteries }
}

fn overnight(mastery: Mastery, skill: Skill, activity: Activity) -> Mastery {
  match (mastery, activity) {
    (:permanent, _) => :permanent
    (_, :explaining(topic)) if topic.exercises(skill) => :permanent
    (_, :learning(topic)) if topic.exercises(skill) => :fading(days_to_forget)
    (:fading(days_left), _) if days_left > 1 => :fading(days_left - 1)
    else => :unknown
  }
}
