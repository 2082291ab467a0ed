// The first raid in README.md, step by step.
import /src/app { App }
import ./player { Player, down, left }

test "the first raid goes as README.md says" {
  var player = Player.new(App.new(23, :relaxed))
  expect player.screen().contains("The market opens.")
  player.press("\r")
  expect player.screen().contains("The postman: ") and player.app.today.seller.corner is :upper_left
  player.press("{down}{left}a")
  expect player.marks().has(" gap! ")
  player.press("w")
  expect player.marks() == []
  player.press(" ")
  expect player.screen().contains("Stash 1 ")
  player.wait(11900ms)
  expect not player.screen().contains("Nothing missing here.")
  player.wait(100ms)
  expect player.screen().contains("\"Nothing missing here.\"")
}
