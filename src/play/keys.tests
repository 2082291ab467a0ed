// What each key does, why one is refused, and how Esc quits.
import /src/app { App }
import /src/monkey { Spot }
import /src/pile { Pile }
import /src/week { week_of }
import ./player { down, left, playing, raiding, right, up }

type Input = key(KeyChoice) | run_out_the_clock | resize(u8, u8)
type KeyChoice = Int where 0 <= it < game_keys.size

const game_keys = [up, down, down, left, right, "a", "s", "d", "w", "e", "r", " ", "\r", "\r", "n"]

test "the keys move the monkey and work its tricks, with or without Caps Lock" {
  var player = raiding()
  player.press(each("{down}{down}e{up}{left}aawdse", "{down}{down}E{up}{left}AAWDSE"))
  expect player.app.today.monkey == Spot.of(1)
  expect player.app.today.stall.piles[1] == Pile { left: 3, right: 0, loose: 3 }
  player.press(" {down}{left}se ")
  expect player.app.today.stall.piles[1] == Pile { left: 3, right: 0, loose: 2, limes: 1 }
  expect player.app.today.stall.stash == 4 and player.app.today.monkey is none
}

test "R puts a banana back, with or without Caps Lock" {
  var player = raiding()
  player.press("{down}{left}aa{each("r", "R")}")
  expect player.app.today.stall.piles[1] == Pile { left: 2, right: 3, loose: 3 }
}

test "Esc quits, and q doesn't" {
  var player = raiding()
  player.press("q")
  expect not player.session.has_quit()
  player.press("\x1b")
  expect player.session.has_quit()
}

test "a key that's refused says why" {
  var player = raiding()
  player.press("{down}{left}e")
  expect player.screen().contains("You have no lime.")
  player.press(right)
  expect not player.screen().contains("You have no lime.")
}

test "the scales, a bare bunch and the crate each refuse in their own words" {
  var player = raiding()
  player.press("{down}a")
  expect player.advice() == "There's no pile here."
  player.press("{left}aaaa")
  expect player.advice() == "There's nothing left to take there."
  expect player.screen().contains("In hand 3 ")
  player.press("{right}{down}r")
  expect player.advice() == "You have no lime. Fetch one from the crate."
  expect player.screen().contains("In hand 3 ")
}

test "at the crate A, S and D change nothing and point to E, which fetches a lime" {
  var player = raiding()
  player.press("{down}{down}")
  before = player.app.today.stall
  player.press(each("a", "s", "d", "ASD"))
  expect player.app.today.stall.limes_in_hand == 0 and player.app.today.stall == before
  expect player.advice() == "Only E fetches a lime from the crate."
  player.press("e")
  expect player.app.today.stall.limes_in_hand == 1 and player.app.today.stall.limes_in_crate == 8
}

test "a monkey with four limes isn't told that a dive will free a paw" {
  var player = raiding()
  player.press("{down}{down}eeee{left}a")
  expect player.screen().contains("All four paws hold limes. R puts one back at the crate.")
  player.press("{right}r{left}a")
  expect player.app.today.stall.in_hand == 1
}

test "a monkey isn't sent to an empty crate for a lime" {
  var player = raiding()
  for way in ["{up}{left}", "{up}{right}", left] { player.press("{down}{down}eee{way}sesese ") }

  player.press("{down}{left}{left}e")
  expect player.app.today.stall.limes_in_crate == 0
  expect player.screen().contains("You have no lime, and the crate is empty.")
}

test "any keys at any size leave a screen to draw" (inputs: List<Input>) {
  var player = raiding()
  for input in inputs.first_items(60) {
    match input {
      :key(choice) => player.press(game_keys[choice])
      :run_out_the_clock => player.app.pass_time(1m)
      :resize(columns, rows) => {
        player.session.resize((columns, rows))
        _ = player.screen()
        player.session.resize((80, 24))
      }
    }

    expect player.screen().contains("Esc quit")
  }
}

test "during a week's day Esc asks first, and Y quits" {
  var player = playing(week_of([]))
  player.press(each("", "\r"))
  player.session.resize(each((80, 24), (60, 10), (20, 3)))
  player.press("\x1b")
  expect player.screen().contains("Really quit?") and not player.session.has_quit()
  player.press(each("y", "Y"))
  expect player.session.has_quit()
}

test "any other key only dismisses the question" {
  var player = playing(week_of([]))
  player.press(each("", "\r{down}{left}a{down}a"))
  if each(false, true) { player.app.pass_time(1m) }
  before = player.screen()
  player.press("\x1b")
  player.press(each("\x1b", "\r", " ", "a", "n", "\t", "\x19", right))
  expect player.screen() == before
  player.press("y")
  expect not player.session.has_quit()
}

test "the clock runs on behind the question" {
  var player = playing(week_of([]))
  player.press("\r{down}")
  player.press("\x1b")
  player.finish_raid()
  expect player.screen().contains("THIEF!") and player.screen().contains("Really quit?")
}

test "Esc quits a week's title screen, evening and summary at once" {
  var player = playing(week_of([]))
  player.bring_home(0)
  match each(0, 1, 2) {
    0 => player.app = App.of_week(week_of([]))
    1 => player.press("n")
    else => {}
  }

  player.press("\x1b")
  expect player.session.has_quit()
}
