import ./week { week_of }

fn drawn(week: Week?, records: Records = Records.new()) -> Text {
  var frame = paint.blank_screen()
  draw(edit frame, week, records)
  frame.text()
}

fn rows_of(screen: Str) -> List<Text> { screen.lines().map(line => Text(line.trim())) }

test "it mentions the week, and explains it when it's chosen" {
  (single, week) = (drawn(none), drawn(week_of([])))
  expect single.contains("--week")
    and single.contains(single_day_rule)
    and not single.contains("larder")
  expect week.contains("Week 23, Monday to Friday, at the normal pace.")
  for lines in [introduction[..], rules[..], wariness_rules[..], supper_rules[..]] {
    expect lines.all(line => week.contains(line))
  }
}

test "it spells out the limits and the suppers" {
  expect rows_of(drawn(none))[19..=22] == [
    "Five doubts, or one sight of you, and she takes back half of your stash.",
    "",
    "↓ drops you onto the stall. Space dives under the awning, from anywhere.",
    "Run with --week to feed a troop for five days, and win or lose.",
  ]
  expect rows_of(drawn(week_of([])))[15..=22] == [
    "Yesterday's doubts draw her too. Five doubts (four from Wednesday, three on",
    "Friday), or one sight of you, and she takes back half of that day's stash.",
    "↓ drops you onto the stall. Space dives under the awning, from anywhere.",
    "",
    "Week 23, Monday to Friday, at the normal pace.",
    "Each haul goes into the larder. The troop eats 15, 20, 25, 30 and then 35, and",
    "the rest keeps. Five full suppers win the week, and one short supper loses it.",
    "No best week at the normal pace yet.",
  ]
}

test "it says that a week is resumed, and shows only its own pace's best, however long the words" {
  var records = Records.new()
  records.consider(week_of([60, 60, 60, 60, 60], 4294967290, :relaxed))
  screen = drawn(week_of([20, 20], 4294967295, :relaxed), records)
  expect screen.contains(
    "Week 4294967295 resumes on Wednesday, with its own number and relaxed pace."
  )
  expect screen.contains(
    "Best relaxed week: 5 full suppers, and a total haul of 300 (week 4294967290)."
  )
  expect drawn(week_of([]), records).contains("No best week at the normal pace yet.")
}
