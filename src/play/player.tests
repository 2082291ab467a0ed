// A player for the tests in this folder, who presses keys and reads the screen. A Session runs the
// view with no terminal.
import extra/term_ui as ui
import extra/tui { Frame }
import /src/app { App }
import /src/robber { robbery }
import /src/screen { text_on_red }
import /src/view { tick }
import /src/week { Week }

pub const up = "\x1b[A"
pub const down = "\x1b[B"
pub const right = "\x1b[C"
pub const left = "\x1b[D"

// Takes one banana from each side of every bunch.
pub const pluck_every_bunch = "{down}{left}ad{left}ad {down}{right}ad{right}ad "
  + "{down}{down}{left}ad{left}ad {down}{down}{right}ad{right}ad "

// On this day the upper shelf is 3, 3, 3 and 2 high, and the first customer is at the top left.
pub const seed = 23

pub data Player { app: App, session: ui.Session }

// A player who has read the title screen.
pub fn Player.new(app: App) -> Player {
  var player = Player { app, session: ui.Session.new((80, 24)) }
  expect player.screen().contains("You are a monkey.")
  player.press("\r")
  player
}

// A player whose first customer has just arrived.
pub fn raiding() -> Player {
  var player = Player.new(App.new(seed))
  player.press("\r")
  expect player.app.today.seller.corner is :upper_left
  player
}

// A player on the next morning of a week.
pub fn playing(week: Week) -> Player { Player.new(App.of_week(week)) }

pub fn Player.frame(edit self) -> Frame {
  @session.render((edit provider) => with ui.View = edit provider { view.show(edit @app) })
}

pub fn Player.screen(edit self) -> Text { @frame().text() }

// The text that's drawn on red, in the rows that have any.
pub fn Player.marks(edit self) -> List<Text> {
  text_on_red(@frame()).filter(row => not row.is_empty())
}

// The line under the customer's remark.
pub fn Player.advice(edit self) -> Text { @screen().lines()[21].trim() }

pub fn Player.sign(edit self) -> Text { @screen().lines()[1].replace("█", "").trim() }

pub fn Player.odds(edit self) -> List<Int> {
  @screen().words().filter_map(word => word.strip_suffix("%")?.to_int())
}

pub fn Player.time_left(self) -> Duration {
  if @app.today.phase is :distracted(raid) { raid.time_left } else { 0s }
}

pub fn Player.press(edit self, keys: Str) {
  @session.send_keys(keys)
  _ = @screen()
}

pub fn Player.wait(edit self, time: Duration) {
  for _ in 0..time / tick {
    @session.advance(tick)
    _ = @screen()
  }
}

pub fn Player.finish_raid(edit self) { @wait(@time_left() * 100 / @app.pace.percent) }

pub fn Player.sit_out_the_day(edit self) {
  while not @app.today.is_over() {
    @press("\r")
    @finish_raid()
  }
}

pub fn Player.stash(edit self, count: Int) {
  for action in robbery(@app.today, count) { @app.act(action) }
}

// Plays from the morning to the evening, by being caught with twice the haul. To be quick, it skips
// all but the last tick of the clock.
pub fn Player.bring_home(edit self, haul: Int) {
  @press("\r")
  @stash(2 * haul)
  @press(down)
  @app.pass_time((@time_left() - 1ms) * 100 / @app.pace.percent)
  @wait(tick)
  @press("\r")
}
