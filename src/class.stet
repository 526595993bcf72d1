// The twelve pupils, and how a class is dealt from its number.
import random
import ./knowledge { Knowledge }
import ./skills { Skill }

must only panic explicitly

pub const class_size = 12
pub const market_days = [3, 7, 11]

// A pupil's place in the register, which runs from the eldest to the youngest.
pub type PupilId = Int where 0 <= it < class_size

// A child can be away only on a day that the header and the notice announce.
pub type MarketDay = Int where market_days.has(it)

pub table Language | initial: Str {
  quechua          | "Q"
  aymara           | "A"
  spanish          | "S"
}

pub data Pupil {
  name: Text,
  age: Int,
  languages: List<Language>,
  knowledge: Knowledge,
  // The day of the term that this child misses.
  market_day: MarketDay,
}

pub type Class = List<Pupil> where it.size == class_size

pub const register: [PupilId; class_size] = [0, 1, 2, 3, 4, 5, 6, 7, 8, 9, 10, 11]

const ages: [Int; class_size] = [12, 12, 11, 10, 10, 9, 9, 8, 7, 7, 6, 6]

const names: List<Text> = [
  "Amaru", "Asiri", "Chaska", "Elena", "Félix", "Illari", "Inti", "Julia", "Killa", "Kusi", "Lucho",
  "Mayta", "Nayra", "Nina", "Pablo", "Rosa", "Rumi", "Sami", "Sisa", "Tupaq", "Urpi", "Wara",
  "Wayra", "Yaku",
]

// Every class has this mix, so two children can always carry a lesson into Aymara.
const home_languages: [List<Language>; class_size] = [
  [:quechua],
  [:quechua],
  [:quechua],
  [:aymara],
  [:aymara],
  [:aymara],
  [:spanish],
  [:spanish],
  [:quechua, :spanish],
  [:quechua, :spanish],
  [:quechua, :aymara],
  [:aymara, :spanish],
]

// Any number deals a class. This one is short, so that it's easy to pass on to a friend.
pub fn random_number() -> Int { 1 + Random.below(9999) }

// The same number always gives the same class.
pub fn deal(number: Int) -> Class {
  var rng = random.new(number)
  chosen_names = rng.sample(names, class_size)
  languages = rng.sample(home_languages, class_size)
  market_turns = rng.sample(register, class_size)
  register.map(id => Pupil {
    name: chosen_names[id],
    age: ages[id],
    languages: languages[id],
    knowledge: earlier_schooling(ages[id], edit rng),
    market_day: market_for(market_turns[id]),
  })
}

// The children take turns, so each market gets as many as the others.
fn market_for(turn: PupilId) -> MarketDay {
  claim never panics

  market_days[turn % market_days.size]
}

table skills_at_age(age: Int) -> Int {
  7..=8   => 1
  9..=10  => 2
  11..=12 => 3
  else    => 0
}

// A child's newest skill is still fading when the term begins, and the others are permanent.
fn earlier_schooling(age: Int, edit rng: random.Rng) -> Knowledge {
  var known = Knowledge.new()
  for still_to_learn in reverse 0..skills_at_age(age) {
    within_reach = Skill.all.filter(skill => known.is_ready_for(skill) and not known.has(skill))
    next = rng.choice(within_reach) else panic("nobody begins with every skill")
    known = known.after(:learning(next))
    if still_to_learn > 0 { known = known.after(:explaining(next)) }
  }

  known
}
