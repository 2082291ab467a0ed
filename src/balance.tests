// Two scripted monkeys play whole days at a person's speed, to check that covering up pays.
import ./day { Action, Day }
import ./layout { PileId, corner_of, depth_of, pile_count }
import ./monkey { Spot, Trick, crate }
import ./sight
import ./pile

type Style = greedy | careful
type Errand { spot: Spot, trick: Trick }

fn distance(a: Spot, b: Spot) -> Int { (a.column - b.column).abs() + Int(a.shelf != b.shelf) }

fn action_toward(from: Spot, errand: Errand) -> Action {
  goal = errand.spot
  if from == goal { return :trick(errand.trick) }
  if from.shelf != goal.shelf {
    return :step(if goal.shelf is :upper { :up } else { :down })
  }

  :step(if goal.column < from.column { :left } else { :right })
}

// The tricks that would leave less for her to notice.
fn repairs(today: Day) -> List<Errand> {
  showing = today.seller.differences(today.stall.piles)
  var errands = List<Errand>()
  for feature in showing {
    spot = Spot.of(feature.pile)
    for trick in [Trick.turn, :lime, :put_back] {
      var stall = copy today.stall
      monkey.perform(trick, spot, today.seller, edit stall) catch _ { continue }
      if today.seller.differences(stall.piles).size < showing.size {
        errands.push(Errand { spot, trick })
        break
      }
    }
  }

  errands
}

// What can be taken from a pile in a way that could be covered up from any corner.
fn quiet_theft(today: Day, id: PileId) -> Errand? {
  pile = today.stall.piles[id]
  remembered = today.seller.memory.piles[id]
  near = today.seller.corner.side
  far = near.opposite()
  spot = Spot.of(id)
  is_inner = depth_of(id, corner_of(id).side) == 1
  if is_inner and pile.loose > 1 and pile.height() == remembered.height.count {
    if today.stall.limes_in_hand == 0 { return Errand { spot: crate, trick: :lime } }
    return Errand { spot, trick: :take_from(:heap) }
  }

  // She sells from the outer piles, so their good side won't stay a match for both.
  is_safe = is_inner or not sight.is_in_view(today.morning, corner_across_shelf(id), id)
  if is_safe
      and (is_inner or corner_of(id).side == near)
      and pile.bananas_in(:bunch(far)) > 0
      and (not is_inner or pile.bananas_in(:bunch(near)) == 3) {
    return Errand { spot, trick: :take_from(:bunch(far)) }
  }

  none
}

fn corner_across_shelf(id: PileId) -> layout.Corner {
  corner_of(layout.pile_at(layout.shelf_of(id), corner_of(id).side.opposite(), 0))
}

fn any_theft(today: Day, id: PileId) -> Errand? {
  parts: List<pile.Part> = [:bunch(:left), :bunch(:right), :heap]
  part = try parts.first_where(part => today.stall.piles[id].bananas_in(part) > 0)
  Errand { spot: Spot.of(id), trick: :take_from(part) }
}

fn next_action(today: Day, style: Style, keys_left: Int) -> Action {
  here = today.monkey else return if keys_left > 2 { :step(:down) } else { :dive }
  if keys_left <= 1 { return :dive }

  var errands = if style is :careful { repairs(today) } else { List() }
  if errands.is_empty() and today.stall.has_free_paw() and keys_left > 2 {
    for id in 0..pile_count {
      theft = if style is :careful { quiet_theft(today, id) } else { any_theft(today, id) }
      if theft is some(errand) { errands.push(errand) }
    }
  }

  errand = errands.min_by(errand => distance(here, errand.spot)) else return :dive
  action_toward(here, errand)
}

fn play(seed: Int, style: Style, key_time: Duration) -> Day {
  var today = Day.new(seed)
  while not today.is_over() {
    today.call_customer()
    today.pass_time(1s)  // to see where she has gone
    while today.phase is :distracted(raid) {
      today.act(next_action(today, style, (raid.time_left - 1ms) / key_time + 1))
      today.pass_time(key_time)
    }
  }

  today
}

const days = 40

// The average haul, and the number of days that ended with the monkey caught.
fn record(style: Style, key_time: Duration) -> (Int, Int) {
  played = List.filled_by(days, seed => play(seed, style, key_time))
  (
    played.sum(today => today.stall.stash) / days,
    played.count(today => today.giveaway() is not none),
  )
}

test "at two keys a second, covering up gets through the day, and grabbing doesn't" {
  (careful_haul, careful_caught) = record(:careful, 500ms)
  (greedy_haul, greedy_caught) = record(:greedy, 500ms)
  expect careful_caught == 0 and greedy_caught == days
  expect careful_haul >= 20 and 2 * careful_haul >= 3 * greedy_haul
}

test "quicker keys earn more, but don't make up for carelessness" {
  expect record(:careful, 1s).0 < record(:careful, 500ms).0
  expect record(:greedy, 200ms).0 < record(:careful, 500ms).0
}
