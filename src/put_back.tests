// The key `p`: the circles that it puts back, how long they're remembered, and whom it leaves out.
import extra/tui { Frame }
import ./app { App }
import ./book { Book }
import ./classroom {
  best_line, circles_shown, day_3_circles, from_teacher, keys_to, names_p, new_game, no_circles,
  play, sums_circle, usual_term,
}
import ./game { Game }
import ./news

// Returns class 7 on day 3 with nobody seated, after going back from day 4 to day 2.
fn back_on_day_3() -> Game {
  var game = new_game(7)
  _ = play(edit game, "stststsuut")
  game
}

test "p puts back each day's circles, as far as the day that was left" {
  var game = back_on_day_3()
  empty = play(edit game, "")
  expect empty.text().contains("Day 3 of 12") and empty.text().contains("Score 3 → 0")
  expect names_p(empty) and circles_shown(empty) == no_circles

  third = play(edit game, "p")
  expect circles_shown(third) == day_3_circles and third.text().contains("Score 3 → 2")
  before = game
  expect names_p(play(edit game, "p")) and game == before

  fourth = play(edit game, "tp")
  expect fourth.text().contains("Day 4 of 12") and fourth.text().contains("Score 2 → 4")
  expect circles_shown(fourth).starts_with("Teacher: Reading ├ Elena ├ Killa ├ Mayta └ Sami")
  expect not names_p(play(edit game, "t")) and circles_shown(play(edit game, "p")) == no_circles
}

test "a whole term that was taken back is put back, and its circles outlast the report" {
  var game = new_game(7)
  _ = play(edit game, usual_term)
  had = game.app
  for _ in 0..2 {
    report_frame = play(edit game, "u".repeat(12) + "t" + "pt".repeat(11))
    expect report_frame.text().contains("Score 21,")
    expect best_line(report_frame) == "Your best for this class is still 21 (matched)."
    expect game.app.term == had.term and game.app.past == had.past
  }
}

test "after one seat is changed, the later days get their old circles and a new score" {
  var game = new_game(7)
  _ = play(edit game, usual_term)
  had = game.app.past
  expect play(edit game, "uuu").text().contains("Day 10 of 12")
  screen = play(edit game, keys_to(game, "Chaska") + "xtptpt").text()
  expect game.app.past[10].seats == had[10].seats and game.app.past[11].seats == had[11].seats
  expect screen.contains("Score 19, from the three who gained least: Killa +6, Pablo +6, Rumi +7.")
  expect not screen.lower_ascii().contains("left behind")
}

test "a child who already has a seat keeps it through p" {
  var game = back_on_day_3()
  expect circles_shown(play(edit game, "\t\t\r")) == "{no_circles} Julia: Letters └ Chaska"
  expect circles_shown(play(edit game, "p"))
    == "{sums_circle} Rumi: Reading └ Pablo Julia: Letters └ Chaska"
}

test "p leaves out the seats that a change to an earlier day has ruled out" {
  var game = back_on_day_3()
  _ = play(edit game, "u")

  // Rumi learned Reading on day 2, so without that lesson he has none to pass on.
  expect circles_shown(play(edit game, keys_to(game, "Rumi") + "xtp")) == sums_circle
  expect Book.from_bytes(game.book.to_bytes()) == game.book
}

test "leaving an empty morning keeps what's remembered, and leaving any other replaces it" {
  var game = back_on_day_3()
  expect circles_shown(play(edit game, "utp")) == day_3_circles
  again = play(edit game, keys_to(game, "Chaska") + "xutp")
  expect circles_shown(again) == "{sums_circle} Rumi: Reading └ Pablo"
  expect again.text().contains("Chaska: alone")
}

test "p does nothing on the other pages, and the circles outlast a look at them" {
  var game = back_on_day_3()
  expect circles_shown(play(edit game, each("bp\x1b", "?p\r", "bdpnb"))) == no_circles
  expect circles_shown(play(edit game, "p")) == day_3_circles
}

test "p does nothing at the report, or on a day with nothing remembered" {
  var game = back_on_day_3()
  expect not names_p(play(edit game, each("t".repeat(10), "tt\t", "uu\t")))
  before = game
  _ = play(edit game, "p")
  expect game == before
}

test "remembered circles are forgotten when a class is opened, or this term is dropped" {
  var game = back_on_day_3()
  third = play(edit game, each("b\r", "bnb\r", "t".repeat(10) + "rstst", "bdybstst"))
  expect third.text().contains("Class 7 ") and third.text().contains("Day 3 of 12")
  expect not names_p(third) and circles_shown(play(edit game, "p")) == no_circles
}

test "remembered circles outlast dropping another class's term, and going back to an empty day 1" {
  var game = new_game(2)
  _ = play(edit game, "st")
  game.open(7)
  _ = play(edit game, "t\ru")
  expect game.book.classes() == [2] and play(edit game, "bdy").text().contains("No classes yet")
  expect circles_shown(play(edit game, "btp")) == "Teacher: Letters └ Chaska"
}

test "the notice of remembered circles fits beside the widest class number" {
  var game = new_game(Int.min_value())
  expect play(edit game, "tsut")
    .text()
    .lines()[1]
    .starts_with(" Class -9223372036854775808 p: remembered circles  Floor +")
}

// Returns the line that says whom p left out, if there is one.
fn p_notice(frame: Frame) -> Text? {
  frame.text().lines().first_where(line => line.contains("Not put back")).map(line => line.trim())
}

// Returns class 7 on day 3, just after a p that couldn't seat Pablo.
fn without_pablo() -> Game {
  var game = new_game(7)
  _ = play(edit game, "ststsuu")
  expect p_notice(play(edit game, keys_to(game, "Julia") + "xtp")) is none
  _ = play(edit game, "tp")
  game
}

test "p names the child whom it left out, until the circles or the day change" {
  var game = without_pablo()
  third = play(edit game, "")
  expect p_notice(third) == "Not put back: Pablo" and third.text().contains("Day 3 of 12")
  expect circles_shown(third) == "{sums_circle} Rumi: Reading └ Chaska"
  expect third.text().contains(news.next_market(game.app.term))
  expect p_notice(play(edit game, each("jl", "b\x1b"))) == "Not put back: Pablo"
  expect p_notice(play(edit game, keys_to(game, "Chaska") + "x")) is none

  again = play(edit game, "p")
  expect p_notice(again) == "Not put back: Pablo" and circles_shown(again) == circles_shown(third)
  expect p_notice(play(edit game, "t")) is none
}

// Returns class 7 on day 11, with the usual term's circles remembered but none of its lessons
// taught.
fn untaught_on_day_11() -> Game {
  var game = new_game(7)
  _ = play(edit game, usual_term + "u".repeat(12) + "t".repeat(10))
  game
}

test "a p that seats nobody names three and counts the rest, and isn't a change" {
  var game = untaught_on_day_11()
  before = game
  frame = play(edit game, "p")
  expect frame.text().contains("Day 11 of 12") and circles_shown(frame) == no_circles
  expect p_notice(frame) == "Not put back: Urpi, Yaku, Asiri and 3 more"
  expect game.book == before.book and game.changes == before.changes
}

test "the notice names a child who now leads a circle, and outlasts keys that move nobody" {
  var game = untaught_on_day_11()
  frame = play(edit game, "sp")
  expect circles_shown(frame).contains("Urpi: Letters └ Chaska")
  expect game.app.term.seats[3] == from_teacher(:counting)
    and game.app.term.pupils[3].name == "Yaku"
  expect p_notice(frame) == "Not put back: Urpi, Asiri"

  before = game
  for key in ["s", "\r"] {
    expect p_notice(play(edit game, key)) == "Not put back: Urpi, Asiri"
    expect game.book == before.book and game.changes == before.changes
  }
}

test "a p that seats nobody keeps the highlighted leader, but an x that frees nobody doesn't" {
  var game = untaught_on_day_11()
  for (keys, leaders) in [
    ("p\t", "Teacher [Urpi] Yaku"),
    ("p", "Teacher [Urpi] Yaku"),
    ("x", "[Teacher] Urpi Yaku"),
  ] {
    frame = play(edit game, keys)
    expect frame.text().lines()[17].trim() == "Learn from: {leaders}"
    expect p_notice(frame) == "Not put back: Urpi, Yaku, Asiri and 3 more"
  }
}

test "after one seat is changed on day 4, each later day says whom that cost a seat" {
  var game = new_game(7)
  _ = play(edit game, usual_term + "u".repeat(9))
  _ = play(edit game, keys_to(game, "Chaska") + "x")
  for names in ["", "Chaska", "", "Rumi", "Chaska", "Chaska", "Killa", "Killa, Chaska"] {
    expect p_notice(play(edit game, "tp"))
      == if names.is_empty() { none } else { "Not put back: {names}" }
  }

  expect game.app.term.day == 12
}

// A plain model of the notice, from README.md's words. It reads who has a seat from the screen.
fn notice_after_p(frame: Frame, app: App) -> Text? {
  circles = "{circles_shown(frame)} "
  var names = List<Text>()
  for pupil, seat in try app.remembered_today() {
    name = app.term.pupils[pupil].name
    is_seated = circles.contains("├ {name} ") or circles.contains("└ {name} ")
    if seat is not none and not is_seated { names.push(name) }
  }

  match names.size {
    0 => none
    1..=3 => "Not put back: {names.join(", ")}"
    else => "Not put back: {names[0]}, {names[1]}, {names[2]} and {names.size - 3} more"
  }
}

table Act       | keys: Str {
  put_back      | "p"
  next_day      | "tp"
  next_day_full | "tsp"
  skip_day      | "ttp"
  undo_day      | "u"
  seat          | "\r"
  free          | "x"
  fill          | "s"
  next_child    | "j"
  next_skill    | "l"
  next_leader   | "\t"
  look          | "?\rbb"
  reopen        | "b\r"
  drop          | "bdyb"
}

test "over any play, the notice has just those whom p left out, for just as long as it should" (
  number: Int,
  days_back: u8,
  acts: List<Act>,
) {
  set_time_limit(120s)
  var game = new_game(number), expected: Text? = none
  var frame = play(edit game, usual_term + "u".repeat(12 - days_back % 10) + "x")
  for act in [Act.skip_day] + acts.first_items(20) {
    for key in act.keys.chars {
      (before, shown) = (game, frame.text())
      frame = play(edit game, "{key}")
      is_reset = before.page is :book and key == '\r' or before.page is :drop_question
      if is_reset or game.app.term != before.app.term { expected = none }
      if game.page is not :term { continue }

      if key == 'p' { expected = notice_after_p(frame, game.app) }
      expect p_notice(frame) == expected

      // The notice takes the row of yesterday's news, and no other.
      if key == 'p' and game.app.term == before.app.term {
        screen = frame.text()
        expect screen.lines()[..21] == shown.lines()[..21]
        expect screen.lines()[22..] == shown.lines()[22..]
      }
    }
  }
}
