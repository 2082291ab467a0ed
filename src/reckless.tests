// A monkey that presses keys at random, so that the screen can be checked in many states.
import random { Rng }
import ./day { Action, Day }
import ./seller { Wariness }

const actions: List<Action> = [
  :step(:down),
  :step(:down),
  :step(:up),
  :step(:left),
  :step(:right),
  :trick(:take_from(:bunch(:left))),
  :trick(:take_from(:bunch(:right))),
  :trick(:take_from(:heap)),
  :trick(:turn),
  :trick(:lime),
  :trick(:put_back),
  :dive,
]

// It usually remembers to dive.
fn plan_raid(edit rng: Rng) -> List<Action> {
  plan = List.filled_by(rng.below(48), _ => actions[rng.below(actions.size)])
  if rng.below(6) == 0 { plan } else { plan + [:dive] }
}

// Every state of one day, from the morning to its last look.
pub fn states_of_day(seed: Int, wariness: Wariness = Wariness {}) -> List<Day> {
  var today = Day.new(seed, wariness), rng = random.stream(seed, 1)
  var states: List<Day> = [today]

  // On odd days it does nothing that would show in red, and so lasts longer.
  is_sly = seed % 2 == 1
  while not today.is_over() {
    today.call_customer()
    states.push(today)
    for action in plan_raid(edit rng) {
      var next = copy today
      next.act(action) catch _ { continue }
      if is_sly and not next.seller.differences(next.stall.piles).is_empty() { continue }
      today = next
      states.push(today)
    }

    today.pass_time(1m)
    states.push(today)
  }

  states
}

pub fn end_of_day(seed: Int) -> Day { states_of_day(seed).last() else panic("a day has a morning") }

// The screen's tests play the days numbered below this.
pub const days = 30

test "those days reach the states that the screen could get wrong" {
  states = List.filled_by(days, seed => states_of_day(seed)).flat_map(states => states)
  expect states.any(today => today.stall.in_hand > 0 and today.stall.limes_in_hand > 0)
  expect states.any(today => today.stall.piles.any(pile => pile.limes > 0))
  expect states.any(today => today.giveaway() is some(:monkey(_)))
  expect states.any(today => today.giveaway() is some(:difference(_)))
  expect states.any(today => today.is_over() and today.giveaway() is none)
  expect states.any(today => today.stall.stash >= 10)
}
