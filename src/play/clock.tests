// The clock, at either pace and in a terminal that's too small.
import /src/app { App }
import ./player { Player, down, left, raiding, seed }

test "she turns round when the customer's time is up, and the screen warns of it" {
  var player = raiding()
  player.wait(player.time_left() - 2100ms)
  expect not player.screen().contains("hm?")
  player.wait(2s)
  expect player.screen().contains("hm?") and player.time_left() == 100ms
  player.wait(100ms)
  expect player.app.today.phase is :watching(_)
}

test "every customer gives the monkey their whole time, whatever it presses and however long it waited" {
  var player = Player.new(App.new(seed))
  for _ in 0..10 {
    player.wait(250ms)
    player.session.advance(50ms)
    player.press("\r")
    :distracted(raid) = player.app.today.phase else panic("no customer came")
    for _ in 0..raid.customer.time / 1s {
      player.press("{down}{left}\rn ")
      player.wait(900ms)
      player.session.advance(99ms)
      player.press(" ")
      expect player.app.today.phase is :distracted(_)
      player.session.advance(1ms)
      _ = player.screen()
    }

    expect player.app.today.phase is :watching(_)
  }
}

test "a relaxed clock runs at half speed" {
  var player = Player.new(App.new(seed, :relaxed))
  player.press("\r")
  at_start = player.time_left()
  player.wait(2s)
  expect player.time_left() == at_start - 1s
}

test "the game pauses while the terminal is too small, and is centered in a large one" {
  var player = raiding()
  at_start = player.time_left()
  player.session.resize(each((79, 24), (80, 23), (10, 3)))
  expect player.screen().starts_with("Paused.")
  player.press(down)
  player.wait(20s)
  expect player.time_left() == at_start and player.app.today.monkey is none

  player.session.resize((100, 30))
  expect player.screen().lines()[3].starts_with("           Stash 0")
  player.wait(1s)
  expect player.time_left() == at_start - 1s
}
