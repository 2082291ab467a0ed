// The evening of a single day.
import /src/app { App }
import /src/screen { pointers }
import ./player { Player, down, left, raiding, right, seed, up }

test "the day ends with the haul, and replays the stall beside the morning's" {
  var player = raiding()
  player.press("{down}{down}e{up}{right}{right}aaa {down}{left}se ")
  player.finish_raid()
  player.press("\r{down}")
  player.finish_raid()
  player.press("\r")
  screen = player.screen()
  expect screen.contains("Day 23's haul: 2 bananas")
    and screen.contains("Caught in the open. She got 2 back.")
  expect screen.contains("BEFORE") and screen.contains("Really: 70 bananas and 0 limes.")
  expect screen.contains("AFTER customer 1 of 10")
    and screen.contains("Really: 65 bananas and 1 lime.")
  expect screen.contains("She believes in 69 bananas.")
  expect screen.contains("64 on the stall + 4 sold + 2 in the stash = 70.")

  player.wait(5s)
  expect player.screen().contains("AFTER customer 2 of 10")
  player.press("{right}{left}{left}\r")
  player.wait(5s)
  expect player.screen().contains("AFTER customer 1 of 10")
  player.press(right)
  expect player.screen().contains("AFTER customer 2 of 10")
}

test "the evening's picture marks the difference that gave the monkey away" {
  var player = raiding()
  player.press("{down}{right}a{left}{left}a{left}a{down}a {down}{down}{left}aa ")
  player.finish_raid()
  player.press("\r")
  expect pointers(player.frame()) == [(55, 18)] and player.marks() == ["╭╭▟", "╰╰▜"]
}

test "an honest day has an evening too, and N starts the next" {
  var player = Player.new(App.new(seed))
  player.sit_out_the_day()
  player.press("\r")
  expect player.screen().contains("Empty Paws") and player.screen().contains("never suspected")
  player.press(each("n", "N"))
  expect player.app.seed == 24 and player.screen().contains("The market opens.")
}

test "day 0 follows the last day that has a number" {
  var player = Player.new(App.new(4294967295))
  for (number, total) in [(4294967295, 70), (0, 68)] {
    player.bring_home(0)
    screen = player.screen()
    expect screen.contains("Day {number}'s haul: 0 bananas")
    expect screen.contains("in the stash = {total}.")
    player.press("n")
  }
}
