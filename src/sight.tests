fn with_heights(heights: [Count; 8]) -> Piles {
  var piles = [Pile.full(0); 8]
  for id, height in heights { piles[id] = Pile.full(height) }
  piles
}

fn piles_in_view(piles: Piles, corner: Corner) -> List<Int> {
  var seen = List<Int>()
  for id in 0..pile_count {
    if is_in_view(piles, corner, id) { seen.push(id) }
  }

  seen
}

test "on a level stall she sees all but the corner across from her" {
  level = with_heights([3; 8])
  expect piles_in_view(level, :upper_left) == [0, 1, 2, 3, 4, 5]
  expect piles_in_view(level, :upper_right) == [0, 1, 2, 3, 6, 7]
  expect piles_in_view(level, :lower_left) == [0, 1, 4, 5, 6, 7]
  expect piles_in_view(level, :lower_right) == [2, 3, 4, 5, 6, 7]
}

test "a taller pile hides the ones behind it" {
  piles = with_heights([2, 3, 2, 3, 3, 2, 2, 2])
  expect piles_in_view(piles, :upper_left) == [0, 1, 3, 4]
  expect sighting(piles, :upper_left, Feature { pile: 2, aspect: :height }) == :lower_than(3)
  expect sighting(piles, :upper_left, Feature { pile: 2, aspect: :bunch(:left) }) == :unseen
}

test "she sees only the side of a bunch that faces her" {
  var piles = with_heights([3; 8])
  piles[1].left = 1
  expect sighting(piles, :upper_left, Feature { pile: 1, aspect: :bunch(:left) }) == :exactly(1)
  expect sighting(piles, :upper_right, Feature { pile: 1, aspect: :bunch(:left) }) == :unseen
}

test "limes show at her elbow, or when no loose banana covers them" {
  var piles = with_heights([3; 8])
  piles[0] = Pile { left: 3, right: 3, loose: 1, limes: 2 }
  limes = Feature { pile: 0, aspect: :limes }
  expect sighting(piles, :upper_left, limes) == :exactly(2)
  expect sighting(piles, :lower_left, limes) == :unseen
  piles[0] = Pile { left: 3, right: 3, loose: 0, limes: 3 }
  expect sighting(piles, :lower_left, limes) == :exactly(3)
}

test "every feature is listed once" (feature: Feature) {
  expect all_features.count(listed => listed == feature) == 1
}
