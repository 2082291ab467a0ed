// Proofs that nothing she can't see makes any difference to her. Each runs the real day twice, on
// stalls that look the same from her corner. The game never calls them.
part of day

// The same seller, customers and monkey, at stalls that she can't tell apart.
spec fn are_alike(a: Day, b: Day) -> Bool {
  a.seller == b.seller
    and a.monkey == b.monkey
    and a.phase == b.phase
    and a.queue == b.queue
    and identical(a.rng, b.rng)
    and look_alike(a.stall.piles, b.stall.piles, a.seller.corner)
}

// She notices the same things, names the same giveaway, and is left with the same memory and
// doubts.
pub fn alike_stalls_get_the_same_verdict(edit a: Day, edit b: Day, time: Duration) -> Bool {
  proved require are_alike(a, b)
  claim result

  spec (her, piles_a, piles_b) = (a.seller, a.stall.piles, b.stall.piles)
  proof alike_differences(her, piles_a, piles_b)
  prove every feature: Feature {
    remembered_after_look(piles_a, her.corner, feature, her.memory.belief(feature))
      == remembered_after_look(piles_b, her.corner, feature, her.memory.belief(feature))
  } by {
    sight.alike_to_her(piles_a, piles_b, her.corner, feature, her.memory.belief(feature))
  }

  prove every id: PileId {
    sight.has_line_of_sight(piles_a, her.corner, id)
      == sight.has_line_of_sight(piles_b, her.corner, id)
  }

  a.pass_time(time)
  b.pass_time(time)

  proof same_memory(a.seller.memory, b.seller.memory)
  prove a.seller.doubts == b.seller.doubts
  prove a.seller == b.seller
  prove noticed(a) == noticed(b)
  prove a.giveaway() == b.giveaway()
  a.seller == b.seller and a.giveaway() == b.giveaway() and noticed(a) == noticed(b)
}

fn noticed(day: Day) -> List<Feature>? {
  if day.phase is :watching(verdict) { verdict.noticed } else { none }
}

// She sells as many from the same pile, remembers the same, and goes on to the same corner.
pub fn alike_stalls_get_the_same_sale(edit a: Day, edit b: Day) -> Bool {
  proved require are_alike(a, b)
  claim result

  proof alike_sale(a.stall.piles, b.stall.piles, a.seller.corner)
  a.call_customer()
  b.call_customer()

  prove a.phase == b.phase
  proof same_memory(a.seller.memory, b.seller.memory)
  a.seller == b.seller and a.phase == b.phase
}

// She lists the same differences, in the same order, for two stalls that look the same to her.
proof fn alike_differences(her: Seller, a: Piles, b: Piles) {
  require look_alike(a, b, her.corner)

  claim her.differences(a) == her.differences(b)

  prove every feature: Feature {
    remembered = her.memory.belief(feature)
    visibly_differs(a, her.corner, feature, remembered)
      == visibly_differs(b, her.corner, feature, remembered)
  } by {
    sight.alike_to_her(a, b, her.corner, feature, her.memory.belief(feature))
  }

  filter_same(
    sight.all_features,
    feature => visibly_differs(a, her.corner, feature, her.memory.belief(feature)),
    feature => visibly_differs(b, her.corner, feature, her.memory.belief(feature)),
  )
}

// A memory holds nothing but her beliefs.
proof fn same_memory(a: Memory, b: Memory) {
  require every feature: Feature { a.belief(feature) == b.belief(feature) }

  claim a == b

  prove every pile: PileId { a.piles[pile] == b.piles[pile] } by {
    prove a.belief(Feature { pile, aspect: :height }) == b.belief(Feature { pile, aspect: :height })
    prove a.belief(Feature { pile, aspect: :limes }) == b.belief(Feature { pile, aspect: :limes })
    prove a.belief(Feature { pile, aspect: :bunch(:left) })
      == b.belief(Feature { pile, aspect: :bunch(:left) })
    prove a.belief(Feature { pile, aspect: :bunch(:right) })
      == b.belief(Feature { pile, aspect: :bunch(:right) })
  }
}

// The same bunches are on offer at both stalls, and each shows her as many bananas.
proof fn alike_sale(a: Piles, b: Piles, corner: layout.Corner) {
  require look_alike(a, b, corner)

  claim every pile: PileId {
    near_side = Feature { pile, aspect: :bunch(corner.side) }
    seller.shows_a_banana(a, corner, pile) == seller.shows_a_banana(b, corner, pile)
      and if seller.shows_a_banana(a, corner, pile) {
        true_count(a, near_side) == true_count(b, near_side)
      }
  } by {
    spec near_side = Feature { pile, aspect: :bunch(corner.side) }
    prove sight.is_visible(a, corner, near_side) == sight.is_visible(b, corner, near_side)
  }
}
