import ./pile { count_bananas }
import ./reckless { days, states_of_day }
import ./robber
import ./screen { numbers_in }
import ./seller

fn drawn(today: Day) -> Text {
  var frame = paint.blank_screen()
  draw(edit frame, today, none, 0)
  frame.text()
}

fn top_line(today: Day) -> Text { drawn(today).lines()[0] }

test "the four numbers on the top line always add up to the morning's bananas" {
  for today in states_of_day(each(0..days)) {
    shown = top_line(today)
    expect numbers_in(shown).sum() == count_bananas(today.morning)

    stall = today.stall
    expect shown.starts_with(
      " Stash {stall.stash}  In hand {stall.in_hand}  Stall {count_bananas(stall.piles)}  Sold {stall.sold} "
    )
  }
}

test "the top line has a mark for each doubt, up to the fifth" {
  for today in states_of_day(each(0..days)) {
    expect top_line(today).count("?") == min(today.seller.doubts.size, 5)
  }
}

test "the words under the stall are about the giveaway" {
  today = reckless.end_of_day(each(0..days))
  :watching(verdict) = today.phase else panic("the day isn't over")
  (headline, detail) = story(today, verdict, 0)
  expect headline.contains("THIEF!") == (verdict.giveaway is not none)
  if verdict.giveaway is some(:difference(feature)) {
    expect detail == "{words.describe(feature, today.stall.piles, verdict.expected)}."
  }
}

test "each difference that she noticed has its words once, after a monkey that she saw" {
  for today in states_of_day(each(0..days)) {
    :watching(verdict) = today.phase else continue
    var told = List.filled_by(verdict.findings().size, at => story(today, verdict, at).1)
    if verdict.giveaway is some(:monkey(_)) { expect told.remove(0).starts_with("a monkey") }
    noticed = verdict.noticed.map(
      feature => "{words.describe(feature, today.stall.piles, verdict.expected)}."
    )
    expect told.sorted() == noticed.sorted()
  }
}

test "the advice tells what a look at that moment would bring" {
  for today in states_of_day(each(0..days)) {
    if today.phase is :watching(_) { continue }
    var later = copy today
    later.pass_time(1m)
    would_doubt = later.seller.doubts != today.seller.doubts
    would_catch = later.giveaway() is not none

    screen = drawn(today)
    expect screen.contains("all looks right")
      == (not would_doubt and not would_catch and today.monkey is not none)
    expect screen.contains("The fruit looks right, but she'd see you")
      == (not would_doubt and would_catch)
    expect screen.contains("She'll notice") == would_doubt
  }
}

// What has to be said of a customer's arrival, going by the bananas that left the stall.
fn news_of(before: Day, after: Day) -> Text? {
  is_chef = before.queue[0] is :chef
  for id in 0..8 {
    gone = before.stall.piles[id].bananas() - after.stall.piles[id].bananas()
    if gone > 0 {
      deed = if is_chef { "The chef bought" } else { "She has sold" }
      return "{deed} {["one", "two"][gone - 1]} from {words.pile_name(id)}."
    }
  }

  if is_chef { "The chef bought nothing." } else { none }
}

test "under the awning the sale is always reported, whatever the monkey has done" {
  states = states_of_day(each(0..days))
  var news: Text? = none
  for at, today in states {
    if today.phase is :watching(_) { continue }
    if states[at - 1].phase is :watching(_) { news = news_of(states[at - 1], today) }
    if today.monkey is none and news is some(text) { expect drawn(today).contains(text) }
  }
}

test "the chef's sale fits the screen, whichever pile it's from" {
  sale = seller.Sale { pile: each(0..8), count: each(1, 2) }
  var frame = paint.blank_screen()
  draw_raid(edit frame, Day.new(27), Raid { customer: :chef, time_left: 8s, sale }, none)
  count = ["one", "two"][sale.count - 1]
  expect frame.text().lines()[21].trim()
    == "The chef bought {count} from {words.pile_name(sale.pile)}. ↓ drops onto the stall."
}

test "any sale fits the screen beside the warning about the red" {
  var today = Day.new(23)
  today.call_customer()
  for action in robber.robbery(today, 1) { today.act(action) }

  pile = each(0..8)
  name = words.pile_name(pile)
  (customer, sale, report): (Customer, seller.Sale?, Text) = each(
    (:chef, seller.Sale { pile, count: 2 }, "The chef bought two from {name}."),
    (:chef, seller.Sale { pile, count: 1 }, "The chef bought one from {name}."),
    (:chef, none, "The chef bought nothing."),
    (:poet, seller.Sale { pile, count: 1 }, "She has sold one from {name}."),
  )
  var frame = paint.blank_screen()
  draw_raid(edit frame, today, Raid { customer, time_left: each(8s, 1s), sale }, none)
  expect frame.text().lines()[21].trim() == "{report} She'll notice what's red."
}

test "with no sale to report, the line has just the way down or the whole warning about the red" {
  var today = Day.new(23)
  today.call_customer()
  raid = Raid { customer: :poet, time_left: 8s, sale: none }
  expect advice(today, raid) == "↓ drops onto the stall."
  for action in robber.robbery(today, 1) { today.act(action) }
  expect advice(today, raid)
    == "She'll notice what's in red. Turn it, prop it or put something back."
}

test "the clock shows the time that's left, and warns a monkey on the stall for the last 2 seconds" {
  // The postman comes first on this day, for 6 seconds.
  var today = Day.new(23)
  today.call_customer()
  today.act(:step(:down))
  (passed, seconds, cells, warns) = each(
    (0s, "6.0", 36, false),
    (3900ms, "2.1", 13, false),
    (4s, "2.0", 12, true),
    (5900ms, "0.1", 1, true),
  )
  today.pass_time(passed)
  expect drawn(today).lines()[19].trim() == "{seconds}s  {"■".repeat(cells)}"
  expect drawn(today).contains("She's turning round!") == warns
}

test "the loss that's reported is what the monkey lost" {
  states = states_of_day(each(0..days))
  (before, after) = (states[states.size - 2], states[states.size - 1])
  lost = before.stall.stash + before.stall.in_hand - after.stall.stash
  expect numbers_in(drawn(after).lines()[21]) == if lost > 0 { [lost] } else { [] }
}
