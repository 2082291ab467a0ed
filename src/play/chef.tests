// The chef's sale.
import /src/app { App }
import /src/pace { Pace }
import /src/week { week_of }
import ./player { Player, down, left, playing, right }

// Presses the keys at the first customer of a day whose second is the chef, and then brings him.
fn meeting_the_chef(number: u32, keys: Str, doubts: Int, pace: Pace = :brisk) -> Player {
  var player = Player.new(App.new(number, pace))
  player.press("\r{keys}")
  player.finish_raid()
  player.press("\r")
  expect player.screen().contains("A chef: ") and player.app.today.seller.doubts.size == doubts
  player
}

// The bananas on the left and the right of a bunch.
fn Player.bunch(self, id: Int) -> (Int, Int) {
  (@app.today.stall.piles[id].left, @app.today.stall.piles[id].right)
}

test "a chef who comes first buys two from the nearest bunch" {
  var player = Player.new(App.new(27))
  player.press("\r")
  screen = player.screen()
  expect screen.contains("The chef bought two from the outer top left pile.")
  expect screen.contains("Stall 67  Sold 2 ") and player.app.today.stall.piles[0].left == 1
}

test "the chef gets a fuller bunch than the nearest" {
  var player = meeting_the_chef(55, "", doubts: 0)
  expect player.screen().contains("The chef bought two from the inner top left pile.")
  expect player.screen().contains("Stall 67  Sold 3 ") and player.bunch(1) == (1, 3)
}

test "the chef gets a bunch from the far end of her shelf" {
  var player = meeting_the_chef(55, "{down}{left}a{right}{right}a ", doubts: 2)
  expect player.screen().contains("The chef bought two from the outer top right pile.")
  expect player.screen().contains("Stash 2  In hand 0  Stall 65  Sold 3 ")
  expect player.bunch(3) == (1, 3)
}

test "both sides of a bunch count for the chef" {
  var player = meeting_the_chef(125, "{down}{left}d{right}{right}d{right}d ", doubts: 3)
  expect player.screen().contains("The chef bought two from the outer top right pile.")
  expect player.screen().contains("Stash 3  In hand 0  Stall 63  Sold 3 ")
  expect player.bunch(3) == (3, 0)
}

test "the heap doesn't count for the chef" {
  var player = meeting_the_chef(3, "{down}{down}{left}{left}s ", doubts: 1)
  expect player.screen().contains("The chef bought two from the outer bottom left pile.")
  expect player.screen().contains("Stash 1  In hand 0  Stall 64  Sold 3 ")
  expect player.bunch(4) == (1, 3)
}

test "the chef buys just one if his bunch has only one on her side" {
  keys = "{down}{left}aa{left}a {down}{right}aa{right}aa "
  var player = meeting_the_chef(55, keys, doubts: 4)
  expect player.screen().contains("The chef bought one from the outer top left pile.")
  expect player.screen().contains("Stash 7  In hand 0  Stall 61  Sold 2 ")
  expect player.bunch(0) == (0, 3)
}

test "a chef who's offered nothing still holds her for his whole time" {
  keys = "{down}{left}aaa {down}{left}{left}aa {down}{right}aaa {down}{right}{right}aaa "
  var player = meeting_the_chef(55, keys, doubts: 4, pace: :relaxed)
  expect player.screen().contains("The chef bought nothing.")
  expect player.screen().contains("Stash 11  In hand 0  Stall 58  Sold 1 ")
  player.wait(15900ms)
  expect player.app.today.phase is :distracted(_)
  player.wait(100ms)
  expect player.app.today.phase is :watching(_)
}

test "a theft that she never saw doesn't change the chef's bunch" {
  var player = meeting_the_chef(55, "{down}{left}ddd ", doubts: 0)
  expect player.screen().contains("The chef bought two from the inner top left pile.")
  expect player.bunch(1) == (1, 0)
}

test "the chef's sale is reported beside the warning about the red" {
  var player = meeting_the_chef(125, "{down}{left}a {down}{down}{left}a ", doubts: 0)
  expect player.screen().contains("Stash 2  In hand 0  Stall 64  Sold 3 ") and player.marks() != []
  expect player.advice()
    == "The chef bought two from the outer top right pile. She'll notice what's red."
}

test "the chef is as fussy in a week" {
  var player = playing(week_of([20], 26))
  player.press("\r")
  expect player.screen().contains("The chef bought two from the outer top left pile.")
  expect player.screen().contains("Stall 67  Sold 2 ")
}
