// A hand-made class that the tests share.
import ./class { Class, Language, Pupil, PupilId }
import ./knowledge { Knowledge }
import ./skills { Skill }
import ./term { Lesson }

pub const rosa: PupilId = 0
pub const tupaq: PupilId = 1
pub const nina: PupilId = 2
pub const wara: PupilId = 3
pub const inti: PupilId = 4

// These speak Quechua, and know nothing yet.
pub const beginners: [PupilId; 7] = [5, 6, 7, 8, 9, 10, 11]

pub fn sample_class() -> Class {
  beginner = Pupil {
    name: "Kusi",
    age: 6,
    languages: [:quechua],
    knowledge: Knowledge.new(),
    market_day: 7,
  }

  letters = Knowledge.new().after(:learning(:letters))
  [
    Pupil { ..beginner, name: "Rosa", age: 9, knowledge: letters },
    Pupil { ..beginner, name: "Tupaq", age: 8, knowledge: letters.after(:explaining(:letters)) },
    Pupil { ..beginner, name: "Nina", languages: [:aymara, :spanish] },
    Pupil { ..beginner, name: "Wara", languages: [:aymara] },
    Pupil { ..beginner, name: "Inti", knowledge: letters, market_day: 3 },
    beginner,
    beginner,
    beginner,
    beginner,
    beginner,
    beginner,
    beginner,
  ]
}

pub fn from_teacher(skill: Skill) -> Lesson { Lesson { leader: :teacher, skill } }

pub fn from_helper(helper: PupilId, skill: Skill) -> Lesson {
  Lesson { leader: :helper(helper), skill }
}
