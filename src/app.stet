// The state of the interface around a day. This module knows nothing about drawing.
import ./day { Action, Day }
import ./pace { Pace }
import ./stall { Refusal }

// The evening shows one page of the day's album.
pub type Screen = title | market | evening(page: Size)

pub type App {
  pub readonly pace: Pace,
  // The day's number, which decides its stall and its customers.
  pub readonly seed: u32,
  pub readonly today: Day,
  pub readonly screen: Screen = :title,
  // Why the last key did nothing.
  pub readonly refusal: Refusal? = none,
  // Which of the last look's findings is put into words.
  pub readonly finding: Size = 0,
  // Whether the album's pages are turning by themselves.
  pub readonly is_replaying: Bool = false,
}
  // The evening comes only once the day is over, and always has a page to show.
  claim if @screen is :evening(page) { @today.is_over() and page < @today.album.size }

  // The pace lasts from one day to the next.
  claim every method { @pace == old @pace }

  // No key takes time off the clock, or makes her turn round.
  claim every method except [pass_time, start_next_day] {
    if (old @today.phase) is :distracted(_) { @today.phase == old @today.phase }
  }

pub fn App.new(seed: u32, pace: Pace = :brisk) -> App {
  // The number that's shown is the number of the day that's played.
  claim result.seed == seed and identical(result.today, Day.new(seed))

  App { pace, seed, today: Day.new(seed) }
}

pub fn App.act(edit self, action: Action) {
  @refusal = none
  @today.act(action) catch refusal { @refusal = refusal }
}

pub fn App.pass_time(edit self, time: Duration) {
  // At neither pace does she look before the time on the clock has really passed.
  claim if (old @today.phase) is :distracted(raid) and 0s <= time < raid.time_left {
    @today.phase is :distracted(now) and now.time_left >= raid.time_left - time
  }

  // Nor does the clock stand still: she has looked by then, or by twice that if it's relaxed.
  claim if (old @today.phase) is :distracted(raid) and 0s <= raid.time_left <= raid.customer.time {
    if time >= raid.time_left * (if @pace is :brisk { 1 } else { 2 }) {
      @today.phase is :watching(_)
    }
  }

  @today.pass_time(time * @pace.percent / 100)
}

// What Enter does. It doesn't leave the evening, so that one press too many can't lose the picture.
pub fn App.go_on(edit self) {
  (@refusal, @finding) = (none, 0)
  match @screen {
    :title => @screen = :market
    :market if @today.is_over() => (@screen, @is_replaying) = (:evening(0), true)
    :market => @today.call_customer()
    :evening(_) => {}
  }
}

pub fn App.move_in_findings(edit self, steps: Int) {
  :watching(verdict) = @today.phase else return
  if 0 <= @finding + steps < verdict.findings().size { @finding += steps }
}

// Returns false if the album has no such page.
fn App.move_in_album(edit self, pages: Int) -> Bool {
  :evening(page) = @screen else return false
  if not 0 <= page + pages < @today.album.size { return false }
  @screen = :evening(page + pages)
  true
}

pub fn App.turn_page(edit self, pages: Int) {
  @is_replaying = false
  _ = @move_in_album(pages)
}

pub fn App.replay_next_page(edit self) { @is_replaying = @move_in_album(1) }

// Day 0 follows the last day that has a number.
pub fn App.start_next_day(edit self) {
  claim @seed == old @seed +% 1 and identical(@today, Day.new(@seed))

  self = App { ..App.new(@seed +% 1, @pace), screen: :market }
}
