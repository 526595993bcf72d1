// What all of the pages share: the keys, quitting and the size of the terminal. Each page's own
// tests are beside the module that draws it.
import ./classroom { new_game, play, render, says_not_saved, screen_after }
import ./game { sample_game }

test "each key that isn't a letter makes its move, in every form that terminals send it" {
  (key, forms): (Str, List<Str>) = each(
    ("k", ["\x1b[A", "\x1bOA"]),
    ("j", ["\x1b[B", "\x1bOB"]),
    ("l", ["\x1b[C", "\x1bOC"]),
    ("h", ["\x1b[D", "\x1bOD"]),
    (" ", ["\r"]),
    ("x", ["\x7f", "\x08"]),
  )

  // A seated child has another leader highlighted, so that each of these keys has work to do.
  seated = "k\r\t"
  expect screen_after(seated + key) != screen_after(seated)
  for form in forms {
    expect screen_after(seated + form) == screen_after(seated + key)
  }
}

// A Session doesn't hide a panic as the real loop does, so this would find one.
test "any keys keep one past morning for each day, and highlight a leader who is on offer" (
  number: Int,
  choices: List<u8>,
) {
  set_time_limit(120s)
  var game = new_game(number), session = ui.Session.new((80, 24))
  _ = render(edit session, edit game)
  for choice in choices {
    events = session.active_events()
    session.send_event(events[choice % events.size])
    _ = render(edit session, edit game)
    app = game.app
    expect app.past.size == app.term.day - 1
    expect app.choice == 0 or app.choice < app.leaders().size
  }
}

fn quits_after(take game: Game, keys: Str) -> Bool {
  var session = ui.Session.new((80, 24))
  session.send_keys(keys)
  _ = render(edit session, edit game)
  session.has_quit()
}

// Returns the game after these keys, with a book that couldn't be saved.
fn unsaved_game(keys: Str) -> Game {
  var game = new_game(7)
  _ = play(edit game, keys)
  game.is_saved = false
  game
}

const keys_to_each_page: List<Text> = ["s", "t?", "tb", "tbd", "t".repeat(12)]

test "q doesn't ask while the book can be saved" {
  expect quits_after(new_game(7), each(keys_to_each_page) + "q")
}

test "while the book isn't saved, every page says so, and q asks first" {
  var game = unsaved_game(each(keys_to_each_page))
  page = play(edit game, "").text()
  expect page.lines()[22].ends_with("  Not saved")
  expect quits_after(game, "qy") and not quits_after(game, "q") and not quits_after(game, "qny")
  expect play(edit game, "qt").text().contains("Quit and lose the unsaved changes? (y/n)")
  expect play(edit game, each("n", "\x1b")).text() == page
}

test "a terminal that's too small says so" {
  var game = sample_game()
  expect play(edit game, "", each((79, 24), (80, 23))).text().contains("80 by 24")
}

test "the game waits while the terminal is too small to show it" {
  var game = sample_game()
  _ = play(edit game, each("\r", "s", "t"), (100, 15))
  expect game == sample_game()
}

test "the keys work again as soon as the terminal is large enough" {
  var game = sample_game(), session = ui.Session.new((100, 15))
  session.send_keys("ttt")
  _ = render(edit session, edit game)
  session.resize((80, 24))
  session.send_keys("t")
  expect render(edit session, edit game).text().contains("Day 2 of 12")
}

test "q's question shows in a terminal that's too small for the game" {
  var game = unsaved_game("t")
  expect says_not_saved(play(edit game, "", (100, 15)))
  expect play(edit game, "q", (100, 15)).text().contains("Quit and lose the unsaved changes? (y/n)")
}

table Window | size: (Int, Int) {
  exact      | (80, 24)
  large      | (120, 40)
  narrow     | (79, 24)
  short      | (80, 23)
  tiny       | (12, 8)
}

type Step = key(u8) | resize(Window)

test "in any window, a key's effect can be seen, and work is lost only after a visible question" (
  window: Window,
  steps: List<Step>,
) {
  set_time_limit(120s)
  var game = new_game(1), session = ui.Session.new(window.size)
  _ = play(edit game, each("?", "\r", "t".repeat(12)))
  game.is_saved = each(true, false)
  var screen = render(edit session, edit game).text()
  for step in steps.first_items(30) {
    (game_before, screen_before) = (game, screen)
    events = session.active_events()
    match step {
      :key(choice) => session.send_event(events[choice % events.size])
      :resize(other) => session.resize(other.size)
    }

    frame = render(edit session, edit game)
    screen = frame.text()
    expect says_not_saved(frame) != game.is_saved
    if session.has_quit() {
      expect game.is_saved or screen_before.contains("(y/n)")
      return
    }

    expect game == game_before or screen != screen_before
  }
}
