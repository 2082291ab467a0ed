import ./robber

// A week whose days so far had these hauls, and no doubts.
pub fn week_of(hauls: [Int], seed: u32 = 23, pace: Pace = :brisk) -> Week {
  var week = Week.new(seed, pace)
  for haul in hauls { week.finish_day(Outcome { haul, caught: none, doubts: [] }) }
  week
}

test "a week can be won with nothing over" {
  week = week_of([20, 22, 25, 28, 30])
  expect week.days.map(entry => entry.left) == [5, 7, 7, 5, 0]
  expect week.is_over() and not week.is_lost()
  expect week.full_suppers() == 5 and week.total_haul() == 125
}

test "one banana too few on Friday loses it" {
  week = week_of([20, 22, 25, 28, 29])
  expect week.days.map(entry => entry.eaten) == [15, 20, 25, 30, 34] and week.larder() == 0
  expect week.is_lost() and week.full_suppers() == 4 and week.total_haul() == 124
}

test "a short supper ends the week at once, and an empty larder doesn't" {
  expect week_of([14]).is_over() and week_of([14]).full_suppers() == 0
  expect not week_of([15]).is_over() and not week_of([35, 0]).is_over()
}

test "the larder and the stash both count toward tonight's supper" {
  (stash, shortfall) = each((0, 15), (4, 11), (14, 1), (15, 0), (40, 0))
  expect week_of([20]).shortfall(:tuesday, stash) == shortfall
}

test "the days have the next five numbers, which wrap, and her patience shortens" {
  (finished, number, patience) =
    each((0, 4294967294, 5), (1, 4294967295, 5), (2, 0, 4), (3, 1, 4), (4, 2, 3))
  today = week_of(List.filled(finished, 30), 4294967294).morning()
  expect today.morning == Day.new(number).morning and today.queue == Day.new(number).queue
  expect today.seller.wariness.patience == patience
}

test "all the doubts of the last look follow her into tomorrow, and no further" {
  var week = Week.new(23, :brisk), monday = week.morning()
  monday.call_customer()
  for action in robber.robbery(monday, 60) { monday.act(action) }
  monday.pass_time(1m)
  doubts = monday.seller.doubts
  expect doubts.size > 5 and Outcome.of(monday).caught == :doubted

  week.finish_day(Outcome.of(monday))
  tuesday = week.morning()
  expect tuesday.seller.doubts.is_empty()
  for corner in Corner.all {
    expect tuesday.seller.lots().count(lot => lot == corner)
      == 1 + doubts.count(feature => feature.pile / 2 == Int(corner))
  }

  week.finish_day(Outcome { haul: 20, caught: none, doubts: [] })
  expect week.morning().seller.lots() == Corner.all
}
