import ./layout { Corner }
import ./robber { way_to }

// A day whose first customer has drawn her to the top left.
fn first_raid(patience: seller.Patience = 5) -> Day {
  var seed = 0
  loop {
    var day = Day.new(seed, Wariness { patience })
    day.call_customer()
    if day.seller.corner is :upper_left
        and day.morning[..3].all(pile => pile.height() == 3)
        and day.morning[4..7].all(pile => pile.height() == 3) {
      return day
    }

    seed += 1
  }
}

// Walks to a pile, does some tricks there and dives.
fn Day.visit(edit self, id: PileId, tricks: [Trick]) {
  @walk_to(id)
  for trick in tricks { @act(:trick(trick)) }
  @act(:dive)
}

fn Day.walk_to(edit self, id: PileId) {
  for step in way_to(Spot.of(id)) { @act(step) }
}

const pluck = Trick.take_from(:bunch(:left))

test "a monkey that stays under the awning is never suspected" (seed: Int) {
  var day = Day.new(seed)
  while not day.is_over() {
    day.call_customer()
    day.pass_time(1m)
  }

  expect day.customers_so_far() == 10 and day.giveaway() is none and day.seller.doubts.is_empty()
  expect day.stall.sold >= 6 and day.stall.stash == 0
}

test "each of the ten customers comes once, and stays for 5 to 11 seconds" (seed: Int) {
  queue = Day.new(seed).queue
  expect queue.size == 10 and Customer.all.all(customer => queue.has(customer))
  expect queue.all(customer => 5s <= customer.time <= 11s)
}

test "any customer can be the first" {
  firsts = List.filled_by(100, seed => Day.new(seed).queue[0])
  expect Customer.all.all(customer => firsts.has(customer))
}

test "every pile can be seen from some corner in the morning" (seed: Int, id: PileId) {
  expect Corner.all.any(corner => sight.is_in_view(Day.new(seed).morning, corner, id))
}

test "a well hidden theft goes unnoticed" {
  var day = first_raid()
  day.visit(1, [pluck, pluck, pluck, :turn])
  day.pass_time(1m)
  expect day.stall.stash == 3 and day.seller.doubts.is_empty()
}

test "a monkey in plain view is caught, and loses what it holds" {
  var day = first_raid()
  day.visit(6, [pluck, pluck, pluck])
  day.walk_to(2)
  day.act(:trick(:take_from(:bunch(:right))))
  day.pass_time(1m)
  expect day.giveaway() == :monkey(Spot.of(2)) and day.is_over()
  expect day.stall.stash == 2 and day.stall.in_hand == 0
}

test "a monkey in her blind corner keeps still and gets away" {
  var day = first_raid()
  day.walk_to(7)
  day.act(:trick(pluck))
  day.pass_time(1m)
  expect day.giveaway() is none and day.stall.stash == 1
  day.call_customer()
  expect day.monkey is none
}

test "the fifth doubt gives the monkey away, and the most glaring difference is marked" {
  var day = first_raid()
  for id in [0, 1, 4, 5] { day.visit(id, [pluck]) }
  var careful = copy day
  careful.pass_time(1m)
  expect careful.seller.doubts.size == 4 and not careful.is_over()

  day.visit(2, [pluck, pluck])
  day.pass_time(1m)
  expect day.giveaway() == :difference(Feature { pile: 2, aspect: :bunch(:left) })
  before = day
  day.call_customer()
  expect day.phase == before.phase
}

test "the monkey is caught just when her doubts reach her patience" {
  patience = each(3, 4, 5)
  doubts = each(2..=5)
  var day = first_raid(patience)
  for id in [0, 1, 2, 4, 5].first_items(doubts) { day.visit(id, [pluck]) }
  day.pass_time(1m)
  expect day.seller.doubts.size == doubts and day.is_over() == (doubts >= patience)
}

test "her wariness changes neither the stall nor the customers" (seed: Int, wariness: Wariness) {
  (wary, fresh) = (Day.new(seed, wariness), Day.new(seed))
  expect wary.morning == fresh.morning and wary.queue == fresh.queue
  expect fresh.seller.wariness == Wariness { patience: 5, yesterday: [] }
}

test "of equal differences the first in reading order is marked" {
  var day = first_raid()
  for id in [5, 4, 2, 1, 0] { day.visit(id, [pluck]) }
  day.pass_time(1m)
  expect day.giveaway() == :difference(Feature { pile: 0, aspect: :bunch(:left) })
}

test "for the rest of the day, she goes most often to the corner that she has doubts about" {
  // This counts her visits by how many corners on from the suspicious one they are.
  var visits = [0; 4]
  for seed in 0..400 {
    var day = Day.new(seed)
    day.call_customer()
    suspect = day.seller.corner
    for depth in 0..2 {
      id = layout.pile_at(suspect.shelf, suspect.side, depth)
      day.visit(id, [:take_from(:bunch(suspect.side))])
    }

    day.pass_time(1m)
    while not day.is_over() {
      day.call_customer()
      visits[(Int(day.seller.corner) - Int(suspect)).floor_mod(4)] += 1
      day.pass_time(1m)
    }

    expect day.seller.doubts.size == 2
  }

  // Two doubts give it five lots out of eight, in 3,600 draws.
  for at, expected in [2250, 450, 450, 450] { expect (visits[at] - expected).abs() < 100 }
}

test "yesterday's doubts draw her all day" {
  var visits = [0; 4]
  for seed in 0..350 {
    var day = Day.new(seed, Wariness { yesterday: [:upper_left, :lower_right, :upper_left] })
    while not day.is_over() {
      day.call_customer()
      visits[Int(day.seller.corner)] += 1
      day.pass_time(1m)
    }
  }

  // The corners have three, one, one and two lots, in 3,500 draws.
  for at, expected in [1500, 500, 500, 1000] { expect (visits[at] - expected).abs() < 100 }
}

type Event = act(Action) | wait(u8) | customer

test "whatever happens, the bananas add up" (seed: Int, events: List<Event>) {
  var day = Day.new(seed)
  total = bananas_on(day.stall.piles)
  day.call_customer()
  day.act(:step(:down))
  for event in events {
    match event {
      :act(action) => day.act(action) catch _ {}
      :wait(tenths) => day.pass_time(100ms * tenths)
      :customer => day.call_customer()
    }

    stall = day.stall
    expect bananas_on(stall.piles) + stall.sold + stall.in_hand + stall.stash == total
    expect day.seller.doubts.size < 5 or day.giveaway() is not none
  }
}
