// A monkey that presses keys at random, so that the screen can be checked in many states.
import random { Rng }
import extra/tui { Frame, Style }
import ./day { Action, Day }
import ./paint
import ./pile { Piles }
import ./seller { Wariness }

const actions: List<Action> = [
  :step(:down),
  :step(:down),
  :step(:up),
  :step(:left),
  :step(:right),
  :trick(:take_from(:bunch(:left))),
  :trick(:take_from(:bunch(:right))),
  :trick(:take_from(:heap)),
  :trick(:turn),
  :trick(:lime),
  :trick(:put_back),
  :dive,
]

// It usually remembers to dive.
fn plan_raid(edit rng: Rng) -> List<Action> {
  plan = List.filled_by(rng.below(48), _ => actions[rng.below(actions.size)])
  if rng.below(6) == 0 { plan } else { plan + [:dive] }
}

// Every state of one day, from the morning to its last look.
pub fn states_of_day(seed: Int, wariness: Wariness = Wariness {}) -> List<Day> {
  var today = Day.new(seed, wariness), rng = random.stream(seed, 1)
  var states: List<Day> = [today]

  // On odd days it does nothing that would show in red, and so lasts longer.
  is_sly = seed % 2 == 1
  while not today.is_over() {
    today.call_customer()
    states.push(today)
    for action in plan_raid(edit rng) {
      var next = copy today
      next.act(action) catch _ { continue }
      if is_sly and not next.seller.differences(next.stall.piles).is_empty() { continue }
      today = next
      states.push(today)
    }

    today.pass_time(1m)
    states.push(today)
  }

  states
}

pub fn end_of_day(seed: Int) -> Day { states_of_day(seed).last() else panic("a day has a morning") }

// The screen's tests play the days numbered below this.
pub const days = 30

// This counts without the game's own helpers.
pub fn count_bananas(piles: Piles) -> Int { piles.sum(pile => pile.left + pile.right + pile.loose) }

// The whole numbers in a line, in order.
pub fn numbers_in(line: Str) -> List<Int> {
  line.words().filter_map(word => word.trim_suffix(".").to_int())
}

pub fn cells_on_red(frame: Frame) -> List<(Int, Int)> {
  cells_where(frame, style => style.background == paint.alarm)
}

// The column and row of each cell that has such a style.
pub fn cells_where(frame: Frame, is_wanted: fn(Style) -> Bool) -> List<(Int, Int)> {
  var cells = List<(Int, Int)>()
  for row, runs in frame.runs() {
    var column = 0
    for run in runs {
      for _ in run.text.chars {
        if is_wanted(run.style) { cells.push((column, row)) }
        column += 1
      }
    }
  }

  cells
}

// The column in the middle of each pointer at a giveaway, and its row.
pub fn pointers(frame: Frame) -> List<(Int, Int)> {
  var found = List<(Int, Int)>()
  for row, line in frame.text().lines() {
    chars = line.char_list()
    for column in 2..chars.size - 2 {
      if chars[column - 2..column + 3] == "THIS!".char_list() { found.push((column, row)) }
    }
  }

  found
}

test "those days reach the states that the screen could get wrong" {
  states = List.filled_by(days, seed => states_of_day(seed)).flat_map(states => states)
  expect states.any(today => today.stall.in_hand > 0 and today.stall.limes_in_hand > 0)
  expect states.any(today => today.stall.piles.any(pile => pile.limes > 0))
  expect states.any(today => today.giveaway() is some(:monkey(_)))
  expect states.any(today => today.giveaway() is some(:difference(_)))
  expect states.any(today => today.is_over() and today.giveaway() is none)
  expect states.any(today => today.stall.stash >= 10)
}
