// What the seller sells to each customer.
part of seller

import ./customers { Customer }
import ./layout { PileId, pile_at, piles_per_shelf }
import ./sight { has_line_of_sight, is_in_view }
import ./stall { Stall }

// What a customer bought: `count` bananas from the bunch on one pile.
pub data Sale { pile: PileId, count: Purchase }

pub type Purchase = Int where 1 <= it <= 2

// Sells the chef two bananas from the fullest bunch on her shelf, and anyone else one from the
// nearest bunch in her corner. Returns none if she has no bunch to offer.
pub fn Seller.sell(edit self, customer: Customer, edit stall: Stall) -> Sale? {
  // A sale makes nothing look wrong that looked right.
  claim every feature: Feature {
    if (old @memory).recall(feature) == true_count(old stall.piles, feature) {
      @memory.recall(feature) == true_count(stall.piles, feature)
    }
  }

  claim is_right_sale(old self, customer, old stall.piles, result)

  // The bananas go from her side of that bunch. She notes that, and learns nothing else.
  claim every feature: Feature {
    if result is some(sale)
        and sale.pile == feature.pile
        and feature.aspect == :bunch(@corner.side) {
      true_count(stall.piles, feature) == true_count(old stall.piles, feature) - sale.count
        and @memory.recall(feature) == true_count(stall.piles, feature)
    } else {
      true_count(stall.piles, feature) == true_count(old stall.piles, feature)
        and @memory.belief(feature) == (old @memory).belief(feature)
    }
  }

  claim stall.sold == old stall.sold + if result is some(sale) { sale.count } else { 0 }
  claim stall.in_hand == old stall.in_hand and stall.stash == old stall.stash
  claim stall.total == old stall.total
  claim @corner == old @corner and @doubts == old @doubts

  side = @corner.side
  offers = @bunches_on_offer(stall.piles)
  (choice, wanted): (PileId?, Purchase) = if customer is :chef {
    (offers.max_by(id => @fullness(stall.piles, id)), 2)
  } else {
    (offers.first_where(id => corner_of(id) == @corner), 1)
  }

  pile = try choice
  showing = stall.piles[pile].bananas_in(:bunch(side))
  count = min(wanted, showing)
  stall.sell(pile, side, count)
  @memory.note(Feature { pile, aspect: :bunch(side) }, :exactly(showing - count))
  Sale { pile, count }
}

// The piles on her shelf whose bunches show her a banana, with the nearest first.
fn Seller.bunches_on_offer(self, piles: Piles) -> List<PileId> {
  List
    .filled_by(piles_per_shelf, depth => pile_at(@corner.shelf, @corner.side, depth))
    .filter(id => is_in_view(piles, @corner, id) and piles[id].bananas_in(:bunch(@corner.side)) > 0)
}

// She can't see the far side of a bunch, so she counts that as she remembers it.
fn Seller.fullness(self, piles: Piles, id: PileId) -> Size {
  far_side = Feature { pile: id, aspect: :bunch(@corner.side.opposite()) }
  piles[id].bananas_in(:bunch(@corner.side)) + @memory.recall(far_side)
}

// The rest says what the right sale is, without the helpers above, so that a slip in one of those
// can't change both.

// The chef gets two, or the only one, from a bunch that she prefers to every other that she can
// find. Everyone else gets the usual sale.
pub spec fn is_right_sale(her: Seller, customer: Customer, piles: Piles, sale: Sale?) -> Bool {
  if customer is not :chef { return sale == usual_sale(piles, her.corner) }
  bought = sale else return every id: PileId { not can_find(piles, her.corner, id) }
  showing = true_count(piles, Feature { pile: bought.pile, aspect: :bunch(her.corner.side) })
  can_find(piles, her.corner, bought.pile)
    and bought.count == (if showing == 1 { 1 } else { 2 })
    and every other: PileId {
      if other != bought.pile and can_find(piles, her.corner, other) {
        prefers(her, piles, bought.pile, other)
      }
    }
}

spec fn can_find(piles: Piles, corner: Corner, id: PileId) -> Bool {
  (id < 4) == (corner.shelf is :upper) and shows_a_banana(piles, corner, id)
}

// Whether the bunch on `a` seems fuller to her than the one on `b`, or as full and is nearer.
spec fn prefers(her: Seller, piles: Piles, a: PileId, b: PileId) -> Bool {
  lead = seems_to_hold(her, piles, a) - seems_to_hold(her, piles, b)
  lead > 0 or (lead == 0 and if her.corner.side is :left { a < b } else { a > b })
}

spec fn seems_to_hold(her: Seller, piles: Piles, id: PileId) -> Int {
  match her.corner.side {
    :left => piles[id].left + her.memory.piles[id].right
    :right => her.memory.piles[id].left + piles[id].right
  }
}

// One banana, from the nearest pile in her corner that shows her one.
spec fn usual_sale(piles: Piles, corner: Corner) -> Sale? {
  (outer, inner): (PileId, PileId) = match corner {
    :upper_left => (0, 1)
    :upper_right => (3, 2)
    :lower_left => (4, 5)
    :lower_right => (7, 6)
  }

  if shows_a_banana(piles, corner, outer) { return Sale { pile: outer, count: 1 } }
  if shows_a_banana(piles, corner, inner) { Sale { pile: inner, count: 1 } } else { none }
}

pub spec fn shows_a_banana(piles: Piles, corner: Corner, id: PileId) -> Bool {
  has_line_of_sight(piles, corner, id)
    and (if corner.side is :left { piles[id].left } else { piles[id].right }) > 0
}
