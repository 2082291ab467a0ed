import ./pile { Count, Pile }
import ./words

fn morning() -> Stall { Stall.new([Pile.full(3); 8]) }

fn standing_at(corner: Corner) -> Seller { Seller { corner, memory: Memory.of(morning().piles) } }

test "a plucked bunch passes if its full side faces her, until she walks round" {
  var stall = morning(), seller = standing_at(:upper_left)
  stall.steal(1, :bunch(:left))
  expect seller.differences(stall.piles) == [Feature { pile: 1, aspect: :bunch(:left) }]
  stall.turn_bunch(1)
  expect seller.look(stall.piles) == []
  seller.corner = :upper_right
  expect seller.look(stall.piles) == [Feature { pile: 1, aspect: :bunch(:right) }]
}

test "a pile that sinks out of sight is noticed, and a lime prevents that" {
  var stall = morning()
  seller = standing_at(:upper_left)
  stall.steal(1, :heap)
  expect seller.differences(stall.piles) == [Feature { pile: 1, aspect: :height }]
  stall.fetch_lime()
  stall.prop(1)
  expect seller.differences(stall.piles) == []
}

test "she takes a pile that has sunk out of sight to be one layer too low to see" {
  var stall = morning(), seller = standing_at(:upper_left)
  for _ in 0..each(1, 2, 3) { stall.steal(1, :heap) }
  _ = seller.look(stall.piles)
  expect seller.memory.piles[1].height.count == 2
}

test "seeing how far a pile sank only corrects her guess, and after that any change counts" {
  var stall = morning(), seller = standing_at(:upper_left)
  scoops = each(1, 2, 3)
  for _ in 0..scoops { stall.steal(3, :heap) }
  _ = seller.look(stall.piles)
  seller.corner = :upper_right
  _ = seller.look(stall.piles)
  expect seller.doubts.size == 1 and seller.memory.piles[3].height.count == 3 - scoops

  var piles = copy stall.piles
  piles[3].loose = each(0..=3)
  expect seller.differences(piles).is_empty() == (piles == stall.piles)
}

test "a guess that she has had to lower is the one that a taller pile is held against" {
  var piles = morning().piles, seller = standing_at(:upper_left)
  piles[3].loose = 0
  _ = seller.look(piles)
  for id in 0..3 { piles[id].loose = 2 }
  expect seller.look(piles).all(feature => feature.pile != 3)

  seller.corner = :upper_right
  piles[3].loose = each(0..=3)
  expect seller.look(piles).any(feature => feature.pile == 3) == (piles[3].loose > 1)
}

test "a banana on top of a heap that she saw was all limes is noticed only at her elbow" {
  bare: Piles = [Pile { left: 3, right: 3, loose: 0, limes: 3 }; 8]
  covered: Piles = [Pile { left: 3, right: 3, loose: 1, limes: 2 }; 8]
  expect Seller.new(bare).differences(covered) == [Feature { pile: 0, aspect: :limes }]
}

test "she notices a difference only once" (piles: Piles, corner: Corner) {
  var seller = standing_at(corner)
  _ = seller.look(piles)
  expect seller.look(piles) == []
}

// From one look to the next, a few piles change their height and she goes to any corner.
data Visit { corner: Corner, heights: List<(PileId, Count)> }

test "she says that a pile has sunk or grown only if it has, since she last saw it or changed her mind" (
  visits: [Visit; 10],
) {
  var piles = morning().piles, seller = standing_at(:upper_left), then = [3; 8]
  for visit in visits {
    for (id, height) in visit.heights { piles[id] = Pile.full(height) }
    seller.corner = visit.corner
    expected = seller.memory
    for feature in seller.look(piles) {
      said = words.describe(feature, piles, expected)
      now = piles[feature.pile].height()
      expect said.ends_with("has sunk") == (now < then[feature.pile])
      expect said.ends_with("has grown") == (now > then[feature.pile])
    }

    for id, pile in piles {
      has_changed_her_mind = seller.memory.piles[id].height.count != expected.piles[id].height.count
      if is_in_view(piles, visit.corner, id) or has_changed_her_mind { then[id] = pile.height() }
    }
  }
}
