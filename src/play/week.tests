// A week, from Monday morning to its summary.
import /src/day { Action }
import /src/monkey { Spot }
import /src/robber { way_to }
import /src/week { Outcome, Week, week_of }
import ./player { Player, down, left, playing, pluck_every_bunch, right, seed }

// Plucks the side of a bunch that faces her.
fn Player.leave_a_gap(edit self, id: Int) {
  pluck = Action.trick(:take_from(:bunch(@app.today.seller.corner.side)))
  for action in way_to(Spot.of(id)) + [pluck, :dive] { @app.act(action) }
}

fn Player.summary_rows(edit self) -> List<Text> {
  @screen().lines()[10..15].map(line => line.words().list().join(" "))
}

test "the market shows the weekday, the larder and how many more have to be stashed" {
  var player = playing(week_of([20]))
  expect player.sign() == "Tuesday, week 23 · Larder 5 · 15 more needed tonight"
  player.press("\r")
  player.stash(4)
  player.press("{down}{down}{left}a")
  expect player.sign() == "Tuesday, week 23 · Larder 5 · 11 more needed tonight"
  player.press(" ")
  player.stash(each(10, 11))
  expect player.sign() == "Tuesday, week 23 · Larder 5 · No more needed tonight"
}

test "a monkey that's caught can still feed the troop, and no key or wait feeds it twice" {
  var player = playing(week_of([27]))
  player.press("\r")
  player.stash(17)
  player.press("{down}{down}{left}ad{right}")
  player.finish_raid()
  expect player.sign() == "Tuesday, week 23 · Larder 12 · No more needed tonight"
  player.press("n")
  for key in ["\r", right, left, "\r"] {
    player.press(key)
    player.app.pass_time(1m)
    screen = player.screen()
    expect screen.contains("Tuesday's haul: 9 bananas")
    expect screen.lines()[4].trim() == "The troop eats 20 of the 20 that it needs."
    expect screen.contains("Supper: 12 in the larder + 9 hauled - 20 eaten = 1 left.")
  }

  player.press("n")
  expect player.sign() == "Wednesday, week 23 · Larder 1 · 24 more needed tonight"
}

test "a day that lasts until closing time has one supper too" {
  var player = playing(week_of([40]))
  player.sit_out_the_day()
  player.press("\r")
  player.wait(5s)
  expect player.screen().contains("Supper: 25 in the larder + 0 hauled - 20 eaten = 5 left.")
}

test "the odds show yesterday's doubts, and no older ones" {
  var week = Week.new(22, :brisk)
  week.finish_day(Outcome {
    haul: 40,
    caught: none,
    doubts: [:upper_left, :upper_left, :lower_right],
  })

  var player = playing(week)
  expect player.odds() == [43, 14, 14, 29] and player.screen().contains("Doubts ·····")
  player.press("\r")
  player.leave_a_gap(2)
  player.finish_raid()
  expect player.odds() == [33, 33, 11, 22]
  player.sit_out_the_day()
  player.press("\rn")
  expect player.odds() == [20, 40, 20, 20]
}

test "her patience and the meter shorten as the week goes on" {
  (finished, doubts, meter, is_caught) = each(
    (0, 5, "?????", true),
    (1, 4, "????·", false),
    (2, 4, "????", true),
    (3, 3, "???·", false),
    (4, 2, "??·", false),
    (4, 3, "???", true),
    (4, 5, "???", true),
  )
  var player = playing(week_of(List.filled(finished, 30), u32(seed - finished)))
  player.press("\r")
  for id in [0, 1, 2, 4, 5].first_items(doubts) { player.leave_a_gap(id) }
  player.finish_raid()
  screen = player.screen()
  expect screen.lines()[0].trim().ends_with("Doubts {meter}")
    and screen.contains("THIEF!") == is_caught
}

test "five full suppers win the week" {
  var player = playing(week_of([]))
  for (haul, larder) in [(20, 5), (22, 7), (25, 7), (28, 5)] {
    player.bring_home(haul)
    expect player.screen().contains("= {larder} left.")
      and not player.screen().contains("The week is")
    player.press("n")
  }

  player.bring_home(30)
  expect player.screen().contains("The troop eats 35 of the 35 that it needs. The week is won!")
  player.press("n")
  expect player.screen().contains("Week 23 is won!")
  expect player.screen().contains("5 full suppers, and a total haul of 125")
}

test "a week that's lost on Monday has its summary, and then week S+5 starts afresh" {
  var player = playing(Week.new(23, :relaxed))
  player.press("\r{pluck_every_bunch}")
  player.wait(12s)
  expect player.screen().contains("the outer top left pile") and player.screen().contains("1 of 5")
  player.press("\r")
  screen = player.screen()
  expect screen.contains("customer 1 of 10")
  expect screen.contains("53 on the stall + 9 sold + 8 in the stash = 70.")
  expect screen.contains("The troop eats 8 of the 15 that it needs. The week is lost.")

  player.press("n\r")
  expect player.screen().contains("Week 23 is lost.")
  expect player.screen().contains("0 full suppers, and a total haul of 8")
  expect player.summary_rows()[0] == "Monday 8 8 of 15 Caught by her doubts"

  player.press("N")
  expect player.sign() == "Monday, week 28 · Larder 0 · 15 more needed tonight"
  expect player.odds() == [25, 25, 25, 25] and player.app.pace is :relaxed
}

test "the summary has each day's haul, supper and catch" {
  var player = playing(week_of([20, 22], 4294967293))
  player.bring_home(3)
  player.press("n")
  expect player.summary_rows() == [
    "Monday 20 15 of 15 Got away",
    "Tuesday 22 20 of 20 Got away",
    "Wednesday 3 10 of 25 Caught in the open",
    "Thursday Not played",
    "Friday Not played",
  ]
  player.press("n")
  expect player.sign().starts_with("Monday, week 2 ")
}

test "the summary shows the best week so far, which may be its own" {
  var player = playing(Week.new(23, :relaxed))
  for (haul, best_haul, best_week) in [(5, 5, 23), (3, 5, 23), (5, 5, 23), (6, 6, 38)] {
    player.bring_home(haul)
    player.press("n")
    expect player.screen().lines()[18].trim()
      == "Best relaxed week: 0 full suppers, and a total haul of {best_haul} (week {best_week})."
    player.press("n")
  }
}
