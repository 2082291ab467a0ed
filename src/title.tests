import ./week { week_of }

fn drawn(week: Week?, records: Records = Records.new()) -> Text {
  var frame = paint.blank_screen()
  draw(edit frame, week, records)
  frame.text()
}

test "it mentions the week, and explains it when it's chosen" {
  (single, week) = (drawn(none), drawn(week_of([])))
  expect single.contains("--week")
    and single.contains(single_day_rule)
    and not single.contains("larder")
  expect week.contains("Week 23, Monday to Friday, at the normal pace.")
  for lines in [introduction[..], rules[..], wariness_rules[..], supper_rules[..]] {
    expect lines.all(line => week.contains(line))
  }
}

test "it says that a week is resumed, and shows only its own pace's best, however long the words" {
  var records = Records.new()
  records.consider(week_of([60, 60, 60, 60, 60], 4294967290, :relaxed))
  screen = drawn(week_of([20, 20], 4294967295, :relaxed), records)
  expect screen.contains(
    "Week 4294967295 resumes on Wednesday, with its own number and relaxed pace."
  )
  expect screen.contains(
    "Best relaxed week: 5 full suppers, and a total haul of 300 (week 4294967290)."
  )
  expect drawn(week_of([]), records).contains("No best week at the normal pace yet.")
}
