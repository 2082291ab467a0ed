// The state of the interface around a day. This module knows nothing about the screen.
import ./day { Action, Day }
import ./stall { Refusal }

pub type App {
  pub readonly today: Day,
  // Why the last key did nothing.
  pub readonly refusal: Refusal? = none,
}

pub fn App.new(seed: Int) -> App { App { today: Day.new(seed) } }

pub fn App.act(edit self, action: Action) {
  @refusal = none
  @today.act(action) catch refusal { @refusal = refusal }
}

pub fn App.pass_time(edit self, time: Duration) { @today.pass_time(time) }

// What Enter does.
pub fn App.go_on(edit self) {
  @refusal = none
  @today.call_customer()
}
