// The state of the interface around a day or a week. This module knows nothing about drawing.
part two_weeks

import ./day { Action, Day }
import ./pace { Pace }
import ./records { Records }
import ./save { Save, SaveFile }
import ./stall { Refusal }
import ./week { Outcome, Week, Weekday }

// The evening shows one page of the day's album.
pub type Screen = title | market | evening(page: Size) | summary(Week)

pub type App {
  pub readonly pace: Pace,
  // The day's number, which decides its stall and its customers.
  pub readonly seed: u32,
  pub readonly today: Day,
  // This is none for a single day.
  pub readonly week: Week? = none,
  pub readonly records: Records = Records.new(),
  pub readonly screen: Screen = :title,
  // Why the last key did nothing.
  pub readonly refusal: Refusal? = none,
  // Which of the last look's findings is put into words.
  pub readonly finding: Size = 0,
  // Whether the album's pages are turning by themselves.
  pub readonly is_replaying: Bool = false,
  // Whether Esc has asked if the player means to quit.
  pub readonly is_asking: Bool = false,
  // Why the day that has just ended wasn't saved.
  pub readonly save_failure: Text? = none,
  // This is none without `--save`.
  save_file: SaveFile? = none,
}
  // The evening comes only once the day is over, and always has a page to show.
  claim if @screen is :evening(page) { @today.is_over() and page < @today.album.size }

  // The summary is of the week that was played, and comes only once that's over.
  claim if @screen is :summary(week) { @week == week and week.is_over() }

  // The pace lasts from one day to the next.
  claim every method { @pace == old @pace }

  // No key takes time off the clock, or makes her turn round.
  claim every method except [pass_time, go_to_next] {
    if (old @today.phase) is :distracted(_) { @today.phase == old @today.phase }
  }

  // A day goes into its week at the look that ends it, and at no other time.
  claim every method except [go_to_next] {
    if (old @week) is some(before) and @today.is_over() and not (old @today).is_over() {
      @week is some(week)
        and week.days.last() is some(entry)
        and week.days == before.days + [entry]
        and entry.outcome == Outcome.of(@today)
    } else {
      @week == old @week
    }
  }

  // So that it can't go in twice, a day that's over stays over until N replaces it.
  claim every method except [go_to_next] {
    if (old @today).is_over() { identical(@today, old @today) }
  }

  // A week is played at its own pace, and no day is played once it's over.
  claim if @week is some(week) {
    week.pace == @pace and (@today.is_over() or not week.is_over())
  }

pub fn App.new(seed: u32, pace: Pace = :brisk) -> App {
  // The number that's shown is the number of the day that's played.
  claim result.seed == seed and identical(result.today, Day.new(seed))

  // A single day allows five doubts, and has no yesterday.
  claim result.today.seller.wariness.patience == 5
  claim result.today.seller.wariness.yesterday.is_empty()

  App { pace, seed, today: Day.new(seed) }
}

// Opens a week on the morning after its last finished day.
pub fn App.of_week(take week: Week, take records: Records = Records.new()) -> App {
  require not week.is_over()
  claim result.week == week
    and result.records == records
    and identical(result.today, week.morning())

  App { pace: week.pace, seed: week.day_number(), today: week.morning(), week, records }
}

// Opens a week that's saved in the file at `path`. That's `fresh`, unless there's one to resume.
pub fn App.of_file(path: Path, fresh: Week) -> App {
  require not fresh.is_over()

  (save_file, in_file) = save.open(path)
  opened = if in_file is some(saved) { App.of_save(saved, fresh) } else { App.of_week(fresh) }
  App { ..opened, save_file }
}

// Resumes the saved week, or opens `fresh` if that one is over.
fn App.of_save(saved: Save, fresh: Week) -> App {
  require not fresh.is_over()

  App.of_week(if saved.week.is_over() { fresh } else { saved.week }, saved.records)
}

// Does nothing unless the game has a file.
pub fn App.save_week(edit self) {
  if @week is some(week) and edit @save_file is some(file) {
    file.save(week, edit @records) catch unsaved { @save_failure = unsaved.reason }
  }
}

// The week, if there is one, and which of its days is on the screen.
pub fn App.day_of_week(self) -> (Week, Weekday)? {
  week = try @week
  (week, if @today.is_over() { week.latest_weekday() } else { week.coming_weekday() })
}

pub fn App.act(edit self, action: Action) {
  @refusal = none
  @today.act(action) catch refusal { @refusal = refusal }
}

pub fn App.pass_time(edit self, time: Duration) {
  // At neither pace does she look before the time on the clock has really passed.
  claim if (old @today.phase) is :distracted(raid) and 0s <= time < raid.time_left {
    @today.phase is :distracted(now) and now.time_left >= raid.time_left - time
  }

  // Nor does the clock stand still: she has looked by then, or by twice that if it's relaxed.
  claim if (old @today.phase) is :distracted(raid) and 0s <= raid.time_left <= raid.customer.time {
    if time >= raid.time_left * (if @pace is :brisk { 1 } else { 2 }) {
      @today.phase is :watching(_)
    }
  }

  if @today.is_over() { return }
  @today.pass_time(time * @pace.percent / 100)
  if @today.is_over() and edit @week is some(week) {
    week.finish_day(Outcome.of(@today))
    @records.consider(week)
  }
}

// What Enter does. It doesn't leave the evening, so that one press too many can't lose the picture.
pub fn App.go_on(edit self) {
  (@refusal, @finding) = (none, 0)
  match @screen {
    :title => @screen = :market
    :market if @today.is_over() => (@screen, @is_replaying) = (:evening(0), true)
    :market => @today.call_customer()
    :evening(_) | :summary(_) => {}
  }
}

pub fn App.asks_before_quitting(self) -> Bool { @week is not none and @screen is :market }

pub fn App.set_asking(edit self, is_asking: Bool) { @is_asking = is_asking }

pub fn App.move_in_findings(edit self, steps: Int) {
  :watching(verdict) = @today.phase else return
  if 0 <= @finding + steps < verdict.findings().size { @finding += steps }
}

// Returns false if the album has no such page.
fn App.move_in_album(edit self, pages: Int) -> Bool {
  :evening(page) = @screen else return false
  if not 0 <= page + pages < @today.album.size { return false }
  @screen = :evening(page + pages)
  true
}

pub fn App.turn_page(edit self, pages: Int) {
  @is_replaying = false
  _ = @move_in_album(pages)
}

pub fn App.replay_next_page(edit self) { @is_replaying = @move_in_album(1) }

// What N does, in the evening and at the summary. Day 0 follows the last day that has a number.
pub fn App.go_to_next(edit self) {
  require @screen is :evening(_) | :summary(_)
  claim if (old @week) is none {
    @week is none and @seed == old @seed +% 1 and identical(@today, Day.new(@seed))
  }

  // A week carries on until it's over. After its summary, the one five days on starts afresh.
  claim if (old @week) is some(before) {
    @week is some(week)
      and week
        == (if (old @screen) is :summary(_) {
          Week.new(before.seed +% 5, before.pace)
        } else {
          before
        })
      and if week.is_over() { @screen is :summary(_) } else { identical(@today, week.morning()) }
  }

  next = match @week {
    none => App.new(@seed +% 1, @pace)
    some(week) if not week.is_over() => App.of_week(week, @records)
    some(week) if @screen is :summary(_) => App.of_week(week.next(), @records)
    some(week) => {
      @screen = :summary(week)
      return
    }
  }

  self = App { ..next, screen: :market, save_file: @save_file }
}
