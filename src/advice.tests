// The panel below the register.
import ./classroom { keys_to, new_game, play, screen_after }

test "the panel says who can give a lesson, and why the others can't" {
  expect screen_after("ttk")
    .contains("Learn from: [Teacher] Rosa Tupaq\nNot from: Inti (at the market)")
  expect screen_after("jjj").contains(
    "Nobody can give this lesson now.\nNot from: Teacher, Rosa, Tupaq, Inti (no shared language)"
  )
  expect screen_after("hh").contains("Rosa · Maps · needs Reading, Counting, Sums")
  expect screen_after("ttjjjj").contains("Inti is at the market.")
}

test "a circle that's already open is offered first, until it's full" {
  expect screen_after("k\t\rk").contains("Learn from: [Rosa] Teacher Tupaq")
  expect screen_after("k\t\rk\rk").contains("Not from: Rosa (circle full)")
}

test "Tab wraps around, and moving the cursor forgets it" {
  expect screen_after(each("k\t\t\t\t", "k\tkj")) == screen_after("k")
}

test "the panel says who is waiting for a skill that the child has" {
  expect screen_after("j").contains("Tupaq is already sure of it.\nCould pass it on to: Kusi,")
  expect not screen_after("k\t\t\rjj").contains("Could pass it on")
  expect screen_after("k\t\rj").contains("Rosa is leading a circle. Press x to break it up.")
}

test "the panel warns of a skill's last day, above yesterday's news" {
  var game = new_game(7)
  screen = play(edit game, "stst" + keys_to(game, "Elena") + "llll").text()
  lines = screen.lines().map(line => line.trim())
  expect lines[16].starts_with("─ Elena · Sums · forgotten tonight unless it's used ─")
  expect lines[17] == "Learn from: [Teacher] Julia"
  expect lines[18..21].has("Could pass it on to: Mayta, Chaska")
  expect lines[21] == "Yesterday: 7 skills learned, 1 made permanent, 0 forgotten."
}

test "a crowded panel still has all of its parts" {
  var game = new_game(23)
  screen = play(edit game, keys_to(game, "Inti") + "lll" + "st".repeat(6) + "s").text()
  panel = screen.lines()[17..21].map(line => line.trim()).join(" ")
  expect panel.contains("Nobody can give this lesson now. · Not from: Teacher, Lucho,")
  expect panel.contains("Wayra (at the market)") and panel.contains("Could pass it on to: Nina")
}
