import ./pile { Pile }

test "she sells from the nearest bunch, then the next, and remembers doing so" {
  var stall = morning(), seller = standing_at(:lower_right)
  for id in [7, 7, 7, 6, 6, 6] {
    expect seller.sell(:poet, edit stall) == Sale { pile: id, count: 1 }
  }

  expect seller.sell(:poet, edit stall) is none
  expect stall.sold == 6 and seller.look(stall.piles) == [] and seller.memory.bananas() == 66
}

test "a sale doesn't show her the far side of the bunch" {
  var stall = morning(), seller = standing_at(:upper_left)
  stall.steal(0, :bunch(:right))
  expect seller.sell(:poet, edit stall) == Sale { pile: 0, count: 1 }
  seller.corner = :upper_right
  expect seller.look(stall.piles) == [Feature { pile: 0, aspect: :bunch(:right) }]
}

test "only the chef buys two, or gets a better bunch than the nearest" {
  var stall = morning(), seller = standing_at(:lower_right)
  _ = seller.sell(:poet, edit stall)
  customer = each(Customer.all)
  expect seller.sell(customer, edit stall)
    == if customer is :chef { Sale { pile: 6, count: 2 } } else { Sale { pile: 7, count: 1 } }
}

test "the chef gets the fullest bunch on her shelf, and of equals the nearest, from any corner" {
  (corner, shelf): (Corner, [PileId; 4]) = each(
    (:upper_left, [0, 1, 2, 3]),
    (:upper_right, [3, 2, 1, 0]),
    (:lower_left, [4, 5, 6, 7]),
    (:lower_right, [7, 6, 5, 4]),
  )
  var stall = morning(), seller = standing_at(corner)
  for count in [2, 1] {
    for pile in shelf {
      expect seller.sell(:chef, edit stall) == Sale { pile, count }
    }
  }

  expect seller.sell(:chef, edit stall) is none
  expect stall.sold == 12 and seller.look(stall.piles) == [] and seller.memory.bananas() == 60
}

test "a gap on the far side of a bunch counts for the chef only once she has seen it" {
  var stall = morning(), seller = standing_at(:upper_right)
  stall.steal(0, :bunch(:right))
  has_seen = each(false, true)
  if has_seen { _ = seller.look(stall.piles) }
  seller.corner = :upper_left
  expect seller.sell(:chef, edit stall) == Sale { pile: if has_seen { 1 } else { 0 }, count: 2 }
  expect seller.memory.piles[0].right == if has_seen { 2 } else { 3 }
}

test "she doesn't find the chef a fuller bunch that's behind a taller pile" {
  var piles: Piles = [Pile.full(2); 8]
  piles[0] = Pile { left: 1, right: 0, loose: 3 }
  var stall = Stall.new(piles), seller = Seller.new(piles)
  expect seller.sell(:chef, edit stall) == Sale { pile: 0, count: 1 }
  expect seller.sell(:chef, edit stall) is none
}
