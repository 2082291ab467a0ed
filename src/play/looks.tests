// What the screen says that she would notice, and what it says that she did.
import /src/app { App }
import /src/screen { pointers }
import ./player { Player, down, left, pluck_every_bunch, raiding, right, seed }

test "piles that she can't see say so" {
  var player = raiding()
  expect player.screen().count("out of sight") == 3
}

test "what she would notice is red until it's hidden" {
  var player = raiding()
  player.press("{down}{left}a")
  expect player.marks() == [" ╭▗▛▗▛", " ╰▝▙▝▙", " gap! "]
  player.press("w")
  expect player.marks() == [] and player.screen().contains("The fruit looks right, but")
  player.press(" ")
  player.finish_raid()
  expect player.screen().contains("Nothing missing here.")
  expect player.screen().contains("Stash 1  In hand 0  Stall 68  Sold 1")
}

test "where she'd see the monkey, the line says so, and not that it all looks right" {
  var player = raiding()
  for _ in ["the scales", "the crate"] {
    player.press(down)
    expect player.advice() == "The fruit looks right, but she'd see you from the top left."
    expect player.marks() == []
  }

  player.press(right)
  expect player.advice() == "It all looks right from the top left."
}

test "while fruit is red, the line doesn't add that she'd see the monkey" {
  var player = raiding()
  player.press("{down}{left}a")
  expect player.advice() == "She'll notice what's in red. Turn it, prop it or put something back."
}

test "a monkey that keeps still where she can't see it gets its banana away" {
  var player = raiding()
  player.press("{down}{down}{right}a")
  player.finish_raid()
  screen = player.screen()
  expect screen.contains("You keep very, very still, and she can't see you from the top left.")
  expect screen.contains("Stash 1  In hand 0  Stall 68  Sold 1 ")
    and screen.contains("Doubts ·····")
}

test "a lime isn't counted as a banana in hand" {
  var player = raiding()
  player.press("{down}{down}e{left}a")
  expect player.screen().contains("Stash 0  In hand 1  Stall 68  Sold 1")
}

test "a difference that she notices is a doubt, and raises the odds of its corner" {
  var player = raiding()
  player.press("{down}{right}s ")
  player.finish_raid()
  screen = player.screen()
  expect screen.contains("the inner top right pile has sunk.") and screen.contains("Doubts ?····")
  expect screen.lines()[10].trim().ends_with("? 50%") and screen.count("17%") == 3
  expect pointers(player.frame()) == []
}

test "only the difference that gave the monkey away is marked" {
  var player = raiding()
  player.press("{down}{right}a{left}{left}a{left}a{down}a {down}{down}{left}aa ")
  player.finish_raid()
  expect player.screen().contains("the inner bottom left pile showed 3 bananas, and now shows 1.")
  expect pointers(player.frame()) == [(28, 18)]
  expect player.marks() == [" ╭ ╭▗▛", " ╰ ╰▝▙"]
}

test "how far a pile has sunk out of her sight makes no difference to the giveaway" {
  var player = raiding()
  player.press("{down}{right}{"s".repeat(each(1, 2, 3))} ")
  player.press("{down}{left}a{left}a{down}a {down}{down}{left}aa ")
  player.finish_raid()
  expect player.screen().contains("the inner bottom left pile showed 3 bananas, and now shows 1.")
  expect pointers(player.frame()) == [(28, 18)]
}

test "a monkey that's seen is marked itself" {
  var player = raiding()
  player.press(down)
  player.finish_raid()
  expect player.screen().contains("a monkey, in plain view")
    and pointers(player.frame()) == [(39, 10)]
}

test "the arrows step through all that she noticed, and the pointer stays at the giveaway" {
  var player = raiding()
  player.press(pluck_every_bunch)
  player.finish_raid()
  player.press(left)
  piles = [
    "outer top left", "inner top left", "inner top right", "outer bottom left", "inner bottom left",
  ]
  for at, name in piles {
    screen = player.screen()
    expect screen.contains("the {name} pile showed") and screen.contains("← {at + 1} of 5 →")
    expect screen.contains("gave you away") == (at == 0) and pointers(player.frame()) == [(14, 10)]
    player.press(right)
  }

  expect player.screen().contains("5 of 5")
  player.press(left)
  expect player.screen().contains("the outer bottom left pile")
}

test "a monkey that's seen comes before the look's doubts" {
  var player = raiding()
  player.press("{down}{left}a")
  player.finish_raid()
  expect player.screen().contains("a monkey, in plain view") and player.screen().contains("1 of 2")
  player.press(right)
  expect player.screen().contains("the inner top left pile showed 3 bananas, and now shows 2.")
}

test "the arrows step through doubts that don't catch the monkey, and each look starts at its first" {
  var player = raiding()
  player.press("{down}{left}a{down}a ")
  player.finish_raid()
  player.press(right)
  expect player.screen().contains("the inner bottom left pile") and pointers(player.frame()) == []
  player.press("\r{down}")
  player.finish_raid()
  expect player.screen().contains("a monkey, in plain view")
    and not player.screen().contains("1 of 1")
}

test "a sunken pile that she noticed isn't called unseen when something else gives the monkey away" {
  var player = raiding()
  player.press("{down}{right}s{left}{left}")
  player.finish_raid()
  screen = player.screen()
  expect screen.contains("a monkey, in plain view") and screen.contains("Doubts ?····")
  expect not screen.contains("unseen")
}

test "the pointer at the crate leaves the words beside it whole" {
  var player = raiding()
  player.press("{down}{down}")
  player.finish_raid()
  expect player.screen().count("out of sight") == 3
}

test "she'll be back to check after the ninth customer, but not after the tenth" {
  var player = Player.new(App.new(seed))
  customer = each(9, 10)
  for _ in 1..customer {
    player.press("\r")
    player.app.pass_time(1m)
  }

  player.press("\r{down}")
  corner = player.app.today.seller.corner
  if corner.shelf is :lower { player.press(down) }
  player.press(if corner.side is :left { "{left}{left}s " } else { "{right}{right}s " })
  player.finish_raid()
  expect player.screen().contains("She notices 1 difference")
  expect player.screen().contains("will be back to check") == (customer == 9)
}
