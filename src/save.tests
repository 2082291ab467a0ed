import sim
import system { FakeDisk }
import tasks
import ./pile { count_bananas }
import ./reckless
import ./robber
import ./week { week_of }

with Fs, Disk, FileInfo, FileControl = FakeDisk.new()

// What a game that has played only this week would save.
fn save_of(week: Week) -> Save {
  var records = Records.new()
  records.consider(week)
  Save { week, records }
}

// Saves as a game that has played only this week. Returns false if it's refused.
fn SaveFile.store_week(edit self, week: Week) -> Bool {
  var records = save_of(week).records
  @store(week, edit records) catch AnotherGamesWeek(_) { return false }
  true
}

// The same, as a game that has loaded or last saved `loaded`.
fn store_week(week: Week, loaded: [Week] = []) -> Bool {
  var file = SaveFile { path: "week.sav", weeks_maybe_saved: copy loaded }
  file.store_week(week)
}

test "what's stored is loaded, and no file is no save" {
  expect load("week.sav") is none
  first = week_of([20])
  for week in [first, week_of([20, 22, 25, 28, 30], 7, :relaxed)] {
    expect store_week(week, [first])
    expect load("week.sav") == save_of(week)
  }
}

test "however any weekday is played, its save is possible" {
  finished = each(0..5)
  for seed in 0..4 * reckless.days {
    var week = week_of(List.filled(finished, 30), u32(seed))
    states = reckless.states_of_day(week.day_number(), week.morning().seller.wariness)
    week.finish_day(Outcome.of(states[states.size - 1]))
    expect parse(json.encode(save_of(week))) == save_of(week)
  }
}

test "a day on which any amount of the stall is stripped is possible" {
  var week = Week.new(u32(each(20..26)), :brisk)
  var raid = week.morning()
  raid.call_customer()
  for count in 0..=count_bananas(raid.stall.piles) {
    var today = copy raid
    for action in robber.robbery(today, count) { today.act(action) }
    while not today.is_over() {
      today.pass_time(1m)
      today.call_customer()
    }

    expect could_end_with(week.morning(), Outcome.of(today))
  }
}

// A save of week 23, whose Monday has 70 bananas.
fn monday(outcome: Str, eaten: Int, left: Int) -> Text {
  entry = `{"outcome":{` + outcome + `},"eaten":` + "{eaten}" + `,"left":` + "{left}" + `}`
  `{"week":{"seed":23,"pace":"brisk","days":[` + entry + `]},"records":{}}`
}

fn caught_by(doubts: [Corner]) -> Text {
  names = doubts.map(corner => Text(corner.name))
  monday(`"haul":18,"caught":"doubted","doubts":` + json.encode(names), 15, 3)
}

test "a haul is no more than the stall could give" {
  expect parse(monday(`"haul":69,"doubts":[]`, 15, 54)) == save_of(week_of([69]))
  expect parse(monday(`"haul":70,"doubts":[]`, 15, 55)) fails Impossible {}
  expect parse(monday(`"haul":35,"caught":"seen","doubts":[]`, 15, 20)).week.larder() == 20
  expect parse(monday(`"haul":36,"caught":"seen","doubts":[]`, 15, 21)) fails Impossible {}
}

test "a save still loads from when a chef who came first bought only one" {
  morning = Day.new(27)
  expect morning.queue[0] is :chef and morning.stall.total == 69
  (outcome, left) =
    each((`"haul":68,"doubts":[]`, 53), (`"haul":34,"caught":"seen","doubts":[]`, 19))
  expect parse(monday(outcome, 15, left).replace(`"seed":23`, `"seed":27`)).week.larder() == left
}

test "the supper has to follow from the haul" {
  (eaten, left) = each((15, 4), (14, 4), (18, 0), (19, -1), (Int.max_value(), Int.max_value()))
  expect parse(monday(`"haul":18,"doubts":[]`, eaten, left)) fails Impossible {}
}

test "the doubts have to fit the catch" {
  five = List.filled(5, Corner.upper_left)
  expect parse(caught_by(five)).week.days[0].outcome.doubts == five
  for text in [
    caught_by(five[..4]),
    caught_by(five).replace(`"caught":"doubted",`, ""),
    caught_by(List.filled(11, Corner.upper_left)),
    caught_by(five + Corner.all),
    caught_by(five + [:lower_left, :upper_right]),
  ] {
    expect parse(text) fails Impossible {}
  }
}

test "a best week is finished, playable, at its own pace and no worse than the saved week" {
  (worse, better) = (week_of([3]), week_of([4]))
  good = json.encode(Save { week: worse, records: save_of(better).records })
  expect parse(good).records.best(:brisk) == better
  for best in [week_of([20]), week_of([99, 0, 0, 0, 0]), week_of([4], 23, :relaxed), week_of([2])] {
    expect parse(good.replace(json.encode(better), json.encode(best))) fails Impossible {}
  }
}

test "a week has a day at least, and none after it's over" {
  expect parse(json.encode(save_of(week_of([])))) fails Impossible {}
  (week, supper) = each((week_of([3]), "20"), (week_of([20, 22, 25, 28, 30]), "40"))
  one_more = `"left":0},{"outcome":{"haul":N,"doubts":[]},"eaten":N,"left":0}]`.replace("N", supper)
  expect parse(json.encode(save_of(week)).replace(`"left":0}]`, one_more)) fails Impossible {}
}

test "a save that's cut off anywhere is refused" {
  whole = json.encode(save_of(week_of([20, 3])))
  for size in 0..whole.size { expect parse(whole[..size]) fails Impossible {} }
}

test "a file that isn't a save is neither loaded nor replaced" {
  contents = each("hello", "", `{}`, "null")
  io.save("week.sav", contents)
  expect load("week.sav") fails Impossible {}
  expect store_week(week_of([20])) fails Impossible {}
  expect io.read_text("week.sav") == contents
}

test "a save that fails or is interrupted leaves the previous one whole" {
  (before, after) = (week_of([20]), week_of([20, 3]))
  expect store_week(before)
  is_stored = simulate(() => sim.with_crashes(() => {
    store_week(after, [before]) catch _ { false }
  }))

  Disk.restart(Sim.below(9))
  saved = load("week.sav")
  expect saved == save_of(after) or (saved == save_of(before) and not is_stored)
}

test "so does a power cut at any point of a save" {
  (before, after) = (week_of([20]), week_of([20, 3]))
  expect store_week(before)
  Disk.power_loss_after = each(0..12)
  _ = store_week(after, [before]) catch _ { false }
  Disk.restart(each(0..10))
  saved = load("week.sav")
  expect saved == save_of(before) or saved == save_of(after)
}

test "two games that save at once keep each other's best weeks" {
  (brisk, relaxed) = (week_of([3]), week_of([4], 7, :relaxed))
  _ = tasks.all(() => store_week(brisk), () => store_week(relaxed))
  saved = load("week.sav") else panic("nothing was saved")
  expect best_weeks(saved.records) == [brisk, relaxed]
}

test "of two games that save unfinished weeks at once, just one does, and the other is told" {
  monday = week_of([20])
  if each(false, true) { expect store_week(monday) }
  (first, second) = (week_of([20, 21]), week_of([20, 22]))
  (has_first, has_second) =
    tasks.all(() => store_week(first, [monday]), () => store_week(second, [monday]))
  expect has_first != has_second
  expect load("week.sav") == save_of(if has_first { first } else { second })
}

test "a game replaces an unfinished week only if it has just the number, pace and days of its own" {
  theirs = each(
    week_of([20, 21], 24),
    week_of([20, 21], 23, :relaxed),
    week_of([20, 22]),
    week_of([20]),
    week_of([20, 21, 22]),
  )
  expect store_week(theirs)
  expect not store_week(week_of([20, 21, 22]), [week_of([20, 21])])
  expect load("week.sav") == save_of(theirs)
}

test "wherever a save fails, the game doesn't take the file for another's, and the next catches up" {
  var file = SaveFile { path: "week.sav" }
  expect file.store_week(week_of([20]))
  for week in [week_of([20, 21]), week_of([20, 21, 22])] {
    call = each(0..=40)
    Disk.failing_calls = [call]
    is_refused = (not file.store_week(week)) catch _ { false }
    expect not is_refused

    // A save has fewer calls than this, so each of them has had its turn to fail.
    if call == 40 { expect not Disk.failing_calls.is_empty() }
  }

  Disk.failing_calls = []
  last = week_of([20, 21, 22, 40])
  expect file.store_week(last)
  expect load("week.sav") == save_of(last) and file.weeks_maybe_saved == [last]
}
