import ./week { week_of }

fn records_of(weeks: [Week]) -> Records {
  var records = Records.new()
  for week in weeks { records.consider(week) }
  records
}

// Three full suppers and a total of 80.
fn first_week() -> Week { week_of([20, 20, 20, 20], 1) }

test "an equal week leaves the best, and one more banana replaces it" {
  (equal, better) = (week_of([30, 20, 20, 10], 2), week_of([20, 20, 20, 21], 3))
  expect records_of([first_week(), equal]).best(:brisk) == first_week()
  expect records_of([first_week(), better]).best(:brisk) == better
}

test "a relaxed win changes only the relaxed best" {
  win = week_of([20, 22, 25, 28, 30], 2, :relaxed)
  records = records_of([first_week(), win])
  expect records.best(:brisk) == first_week() and records.best(:relaxed) == win
}

test "more full suppers win, whichever week comes first" {
  longer = week_of([15, 20, 25, 30, 0])
  expect records_of(each([first_week(), longer], [longer, first_week()])).best(:brisk) == longer
}

test "any finished week is the first best, and an unfinished one never is" {
  expect records_of([week_of([0])]).best(:brisk) == week_of([0])
  expect records_of([week_of([60, 60, 60, 60])]).best(:brisk) is none
}
