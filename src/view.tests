// A Session runs the view with no terminal.
import ./monkey { Spot }
import ./pile

const up = "\x1b[A"
const down = "\x1b[B"
const right = "\x1b[C"
const left = "\x1b[D"

// On this day the upper shelf is 3, 3, 3 and 2 high, and the first customer is at the top left.
const seed = 23

type Player { app: App, session: ui.Session }

fn Player.new(size: (Int, Int) = (80, 24)) -> Player {
  Player { app: App.new(seed), session: ui.Session.new(size) }
}

fn Player.screen(edit self) -> Text {
  frame = @session.render((edit provider) => with ui.View = edit provider { show(edit @app) })
  frame.text()
}

fn Player.press(edit self, keys: Str) {
  @session.send_keys(keys)
  _ = @screen()
}

fn Player.wait(edit self, time: Duration) {
  for _ in 0..time / tick {
    @session.advance(tick)
    _ = @screen()
  }
}

// A player whose first customer has just arrived.
fn raiding() -> Player {
  var player = Player.new()
  player.press("\r")
  expect player.app.today.seller.corner is :upper_left
  player
}

fn Player.time_left(self) -> Duration {
  if @app.today.phase is :distracted(raid) { raid.time_left } else { 0s }
}

test "the keys move the monkey and work its tricks, with or without Caps Lock" {
  var player = raiding()
  player.press(each("{down}{down}e{up}{left}aawdse", "{down}{down}E{up}{left}AAWDSE"))
  expect player.app.today.monkey == Spot.of(1)
  expect player.app.today.stall.piles[1] == pile.Pile { left: 3, right: 0, loose: 3 }
  player.press(" {down}{left}se ")
  expect player.app.today.stall.piles[1] == pile.Pile { left: 3, right: 0, loose: 2, limes: 1 }
  expect player.app.today.stall.stash == 4 and player.app.today.monkey is none
}

test "she turns round when the customer's time is up, and the screen warns of it" {
  var player = raiding()
  player.wait(player.time_left() - 2100ms)
  expect not player.screen().contains("hm?")
  player.wait(2s)
  expect player.screen().contains("hm?") and player.time_left() == 100ms
  player.wait(100ms)
  expect player.app.today.phase is :watching(_)
}

test "piles that she can't see say so" {
  var player = raiding()
  expect player.screen().count("out of sight") == 3
}

test "Esc quits, and q doesn't" {
  var player = raiding()
  player.press("q")
  expect not player.session.has_quit()
  player.press("\x1b")
  expect player.session.has_quit()
}
