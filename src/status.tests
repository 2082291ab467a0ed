import ./reckless { count_bananas, days, numbers_in, states_of_day }

fn top_line(today: Day) -> Text {
  var frame = paint.blank_screen()
  draw(edit frame, today, none)
  frame.text().lines()[0]
}

test "the four numbers on the top line always add up to the morning's bananas" {
  for today in states_of_day(each(0..days)) {
    shown = top_line(today)
    expect numbers_in(shown).sum() == count_bananas(today.morning)

    stall = today.stall
    expect shown.starts_with(
      " Stash {stall.stash}  In hand {stall.in_hand}  Stall {count_bananas(stall.piles)}  Sold {stall.sold} "
    )
  }
}

test "the top line has a mark for each doubt, up to the fifth" {
  for today in states_of_day(each(0..days)) {
    expect top_line(today).count("?") == min(today.seller.doubts.size, 5)
  }
}

test "the words under the stall are about the giveaway" {
  today = reckless.end_of_day(each(0..days))
  :watching(verdict) = today.phase else panic("the day isn't over")
  (headline, detail) = story(today, verdict)
  expect headline.contains("THIEF!") == (verdict.giveaway is not none)
  if verdict.giveaway is some(:difference(feature)) {
    expect detail == "{words.describe(feature, today.stall.piles, verdict.expected)}."
  }
}
