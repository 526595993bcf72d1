// What the tests share: a hand-made class, a game with no terminal, and readers of its screen.
import extra/term_ui as ui
import extra/tui { Frame }
import ./book { Book }
import ./class { Class, Language, Pupil, PupilId }
import ./game { Game, sample_game }
import ./knowledge { Knowledge }
import ./skills { Skill }
import ./term { Lesson }
import ./view

pub const rosa: PupilId = 0
pub const tupaq: PupilId = 1
pub const nina: PupilId = 2
pub const wara: PupilId = 3
pub const inti: PupilId = 4

// These speak Quechua, and know nothing yet.
pub const beginners: [PupilId; 7] = [5, 6, 7, 8, 9, 10, 11]

pub fn sample_class() -> Class {
  beginner = Pupil {
    name: "Kusi",
    age: 6,
    languages: [:quechua],
    knowledge: Knowledge.new(),
    market_day: 7,
  }

  letters = Knowledge.new().after(:learning(:letters))
  [
    Pupil { ..beginner, name: "Rosa", age: 9, knowledge: letters },
    Pupil { ..beginner, name: "Tupaq", age: 8, knowledge: letters.after(:explaining(:letters)) },
    Pupil { ..beginner, name: "Nina", languages: [:aymara, :spanish] },
    Pupil { ..beginner, name: "Wara", languages: [:aymara] },
    Pupil { ..beginner, name: "Inti", knowledge: letters, market_day: 3 },
    beginner,
    beginner,
    beginner,
    beginner,
    beginner,
    beginner,
    beginner,
  ]
}

pub fn from_teacher(skill: Skill) -> Lesson { Lesson { leader: :teacher, skill } }

pub fn from_helper(helper: PupilId, skill: Skill) -> Lesson {
  Lesson { leader: :helper(helper), skill }
}

// A Session runs the view with no terminal.
pub fn render(edit session: ui.Session, edit game: Game) -> Frame {
  session.render((edit provider) => with ui.View = edit provider { view.show(edit game) })
}

// Gives the game these keys, and returns the screen that it then shows.
pub fn play(edit game: Game, keys: Str, size: (Int, Int) = (80, 24)) -> Frame {
  var session = ui.Session.new(size)
  session.send_keys(keys)
  render(edit session, edit game)
}

// Returns a game on an empty book, after the page of rules.
pub fn new_game(class_number: Int) -> Game {
  var game = Game.new(Book.new(), class_number)
  _ = play(edit game, "\r")
  game
}

// Returns the hand-made class's screen after these keys, with each run of spaces cut to one.
pub fn screen_after(keys: Str) -> Text {
  var game = sample_game()
  play(edit game, keys).text().lines().map(line => line.words().list().join(" ")).join("\n")
}

// The keys that leave every day of a term to the substitute.
pub const usual_term = "st".repeat(12)

// Returns the keys that move the cursor from where it is to this child.
pub fn keys_to(game: Game, name: Str) -> Text {
  row = game.app.term.pupils.find_where(child => child.name == name) else panic("no such child")
  "j".repeat((row - game.app.pupil).floor_mod(12))
}

pub fn columns_of(line: Str, from: Int, to: Int) -> Text {
  line.pad_end(80).char_list()[from..to].map(char => "{char}").join("").trim()
}

// Returns each row to the right of the register's border. A learner's row is indented.
pub fn circle_rows(frame: Frame) -> List<Text> {
  frame.text().lines()[3..16].map(line => "{columns_of(line, 60, 80).strip_prefix("│ ") else ""}")
}

// Returns the list of circles as one line, without the children who are alone or away.
pub fn circles_shown(frame: Frame) -> Text {
  circle_rows(frame)
    .filter(row => not (row.is_empty() or row.ends_with("alone") or row.ends_with("market")))
    .map(row => row.trim())
    .join(" ")
}

pub const no_circles = "Teacher: free"

// The teacher's circle, and then all of them, on day 3 of the usual term in class 7.
pub const sums_circle = "Teacher: Sums ├ Urpi ├ Elena ├ Killa └ Mayta"
pub const day_3_circles = "{sums_circle} Rumi: Reading ├ Pablo └ Chaska"

pub fn names_p(frame: Frame) -> Bool { frame.text().contains("p: remembered circles") }

pub fn says_not_saved(frame: Frame) -> Bool { frame.text().contains("Not saved") }

// Returns the rows of the book's page, with each run of spaces cut to one.
pub fn book_rows(frame: Frame) -> List<Text> {
  screen = frame.text()
  expect screen.contains("The school book")
  rows = screen.lines()[3..21].filter(line => not line.is_blank())
  rows.map(line => line.words().list().join(" "))
}

// Returns the report's line on the class's best.
pub fn best_line(report_frame: Frame) -> Text { report_frame.text().lines()[21].trim() }
