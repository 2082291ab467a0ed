import random
import ./pile { Pile }

const full: Piles = [Pile.full(3); 8]

// The seller is at the top left.
fn after_tricks(tricks: [(Spot, Trick)]) -> Stall {
  var stall = Stall.new(full)
  for (spot, trick) in tricks { perform(trick, spot, Seller.new(full), edit stall) }
  stall
}

test "the monkey crosses the scales between the second pile and the third" {
  expect Spot.of(1).step(:right) == scales and scales.step(:right) == Spot.of(2)
  expect scales.step(:down) == crate and Spot.of(4).step(:up) == Spot.of(0)
  expect Spot.of(0).step(:left) == Spot.of(0) and Spot.of(7).step(:right) == Spot.of(7)
}

test "limes come from the crate and go back to it" {
  expect after_tricks([(crate, :lime), (crate, :lime)]).limes_in_hand == 2
  expect after_tricks([(crate, :take_from(:heap))]) fails :wrong_key
  expect after_tricks([(crate, :lime), (crate, :put_back)]) == Stall.new(full)
  expect after_tricks([(scales, :lime)]) fails :no_pile
  expect after_tricks([(crate, :turn)]) fails :no_pile
}

test "scooping takes the bananas before the limes" {
  at = Spot.of(5)
  scoop = (at, Trick.take_from(:heap))
  stall = after_tricks([(crate, :lime), scoop, (at, :lime), scoop, scoop])
  expect stall.piles[5] == Pile { left: 3, right: 3, loose: 0, limes: 1 }
  expect after_tricks([(crate, :lime), scoop, (at, :lime), scoop, scoop, scoop]).limes_in_hand == 1
}

test "bananas go back on her side first, then under the bunch, and then on the far side" {
  at = Spot.of(1)
  var stall = after_tricks([
    (at, :take_from(:bunch(:right))),
    (at, :take_from(:heap)),
    (at, :take_from(:bunch(:left))),
  ])
  for (right, loose) in [(2, 2), (2, 3), (3, 3)] {
    perform(:put_back, at, Seller.new(full), edit stall)
    pile = stall.piles[1]
    expect pile.left == 3 and pile.right == right and pile.loose == loose
  }
}

test "her side of a bunch is the one that faces the corner where she is now" {
  var seller = Seller.new(full), rng = random.new(1), stall = Stall.new(full)
  corner = each(Corner.all)
  while seller.corner != corner { seller.walk(edit rng) }
  for side in layout.Side.all { stall.steal(1, :bunch(side)) }
  perform(:put_back, Spot.of(1), seller, edit stall)
  expect stall.piles[1].bananas_in(:bunch(corner.side)) == 3
}

test "a banana that's put back takes the place of a lime" {
  at = Spot.of(1)
  stall = after_tricks([(crate, :lime), (at, :take_from(:heap)), (at, :lime), (at, :put_back)])
  expect stall.piles == full and stall.limes_in_hand == 1
}

test "a lime that she remembers is left alone" {
  faked: Piles = [Pile { left: 3, right: 3, loose: 2, limes: 1 }; 8]
  seller = Seller.new(faked)
  var stall = Stall.new(faked)
  perform(:take_from(:bunch(:right)), Spot.of(0), seller, edit stall)
  expect perform(:put_back, Spot.of(1), seller, edit stall) fails :nothing_missing
  perform(:put_back, Spot.of(0), seller, edit stall)
  expect stall.piles == faked
}

test "a lime under a heap that has all its bananas isn't swapped for one more" {
  low: Piles = [Pile.full(2); 8]
  var stall = Stall.new(low)
  stall.fetch_lime()
  stall.prop(1)
  stall.steal(0, :heap)
  expect perform(:put_back, Spot.of(1), Seller.new(low), edit stall) fails :nothing_missing
}

expect after_tricks([
  (Spot.of(1), :take_from(:heap)),
  (Spot.of(2), :put_back),
]) fails :nothing_missing
