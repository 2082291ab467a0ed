// A monkey that takes just what a test asks for. Its moves take no time, so one raid is enough.
import ./day { Action, Day }
import ./monkey { Spot }
import ./pile { Part }

// The moves that stash this many bananas, from under the awning and back.
pub fn robbery(today: Day, count: Int) -> List<Action> {
  var thefts = List<List<Action>>()
  for id, pile in today.stall.piles {
    for part in [Part.heap, :bunch(:left), :bunch(:right)] {
      for _ in 0..pile.bananas_in(part) {
        thefts.push(way_to(Spot.of(id)) + [:trick(:take_from(part)), :dive])
      }
    }
  }

  thefts[..count].flat_map(theft => theft)
}

// The moves from under the awning to this spot.
pub fn way_to(spot: Spot) -> List<Action> {
  List.filled(if spot.shelf is :upper { 1 } else { 2 }, Action.step(:down)) + List.filled(
    (spot.column - 2).abs(),
    Action.step(if spot.column < 2 { :left } else { :right }),
  )
}
