// Her guesses at the height of a pile that has sunk out of sight.
import ./player { Player, down, left, raiding, right, up }

// Presses the keys during a raid, waits for her look, and returns the words for all that she
// noticed.
fn Player.raid(edit self, keys: Str) -> List<Text> {
  @press(keys)
  @finish_raid()
  :watching(verdict) = @app.today.phase else panic("she hasn't looked")
  var told = List<Text>()
  for _ in verdict.noticed {
    told.push(@screen().lines()[20].cut_text("←").0.trim())
    @press(right)
  }

  told
}

// The words on the plank under the inner top left pile.
fn Player.inner_plank(edit self) -> Text {
  @screen().lines()[10].char_list()[22..=34].map(char => "{char}").join("").trim()
}

const inner_has_sunk = "the inner top left pile has sunk."
const outer_has_sunk = "the outer top left pile has sunk."

test "a pile that sinks out of her sight is one doubt, however much lower she later finds it" {
  var player = raiding()
  expect player.raid("{down}{left}sss ") == [inner_has_sunk]
  for _ in 0..2 {
    player.press("\r")
    expect player.marks() == []
    player.press("{down}{left}{left}s ")
    expect player.screen().count("sunk!") == 1
    expect player.raid("") == [outer_has_sunk]
  }

  screen = player.screen()
  expect screen.contains("Stash 5  In hand 0  Stall 62  Sold 3 ")
  expect screen.contains("Doubts ???··") and not player.app.today.is_over()
}

test "a pile that has risen, but not to her guess, isn't said to have sunk" {
  var player = raiding()
  expect player.raid("{down}{left}sss ") == [inner_has_sunk]
  expect player.raid("\r{down}{down}e{up}{left}e{left}s ") == [outer_has_sunk]
  expect player.screen().contains("Doubts ??···")
}

test "a pile that's taller than her guess is a doubt" {
  var player = raiding()
  expect player.raid("{down}{left}ss ") == [inner_has_sunk]
  expect player.raid("\r{down}{down}ee{up}{left}ee ") == ["the inner top left pile has grown."]
  expect player.screen().contains("Doubts ??···")
}

test "once she has seen a sunken pile's true height, it counts if it sinks again" {
  var player = raiding()
  expect player.raid("{down}{left}ss ") == [inner_has_sunk]
  expect player.raid("\r{down}{left}{left}ss ") == [outer_has_sunk]
  expect player.raid("\r{down}{left}s ") == [inner_has_sunk]
  expect player.screen().contains("Doubts ???··")
}

test "R and the plank go by her guess" {
  var player = raiding()
  expect player.raid("{down}{left}sss ") == [inner_has_sunk]
  player.press("\r")
  expect player.marks() == [] and player.inner_plank() == "sunk, unseen"
  player.press("{down}{left}{left}ddd{right}rr")
  expect player.inner_plank() == "out of sight"
  player.press("r")
  expect player.advice() == "Nothing missing here!"
  expect player.screen().contains("Stash 3  In hand 1  Stall 64  Sold 2 ")
}
