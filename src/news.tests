// The classroom's notices. "Not put back" is tested with the rest of `p`, in put_back.tests.
import ./classroom { new_game, play, screen_after }

test "t teaches the day, and the next morning tells what came of it" {
  screen = screen_after("jj\rkkk\t\rt")
  expect screen.contains("Day 2 of 12") and screen.contains("Teacher: free")
  expect screen.contains("Rosa 9 Q 7 ★") and screen.contains("Nina 6 AS 7 3 ○")
  expect screen.contains("Yesterday: 2 skills learned, 1 made permanent, 0 forgotten.")
  expect screen_after("ttt").contains("Yesterday: 0 skills learned, 0 made permanent, 2 forgotten.")
}

test "the next market is announced each morning" {
  var game = new_game(1)
  names =
    game.app.term.pupils.filter(child => child.market_day == 7).map(child => child.name).join(", ")
  expect play(edit game, "ttt").text().contains("Away at the market on day 7: {names}.")
  expect play(edit game, "tt").text().contains("Away at the market tomorrow: {names}.")
  expect play(edit game, "t").text().contains("Away at the market today: {names}.")
  expect play(edit game, "ttttt").text().contains("No more markets this term.")
}
