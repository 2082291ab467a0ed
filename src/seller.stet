// The seller: where she stands, what she remembers, and which corners she distrusts.
import random { Rng }
import ./customers { Customer }
import ./layout { Corner, PileId, corner_of, pile_at, piles_per_shelf }
import ./memory { Memory }
import ./pile { Piles }
import ./sight { Feature, all_features, is_in_view, is_visible, shows_change }
import ./sight { has_line_of_sight, remembered_after_look, true_count, visibly_differs }
import ./stall { Stall }

// Which of the day's doubts gives the monkey away.
pub type Patience = Int where 3 <= it <= 5

// How she feels as a day begins. The defaults are those of a single day.
pub data Wariness {
  patience: Patience = 5,
  // The corner of each doubt that she had the day before.
  yesterday: List<Corner> = [],
}

pub type Seller {
  pub readonly wariness: Wariness = Wariness {},
  pub readonly corner: Corner = :upper_left,
  pub readonly memory: Memory,
  // Every difference that she has noticed today.
  pub readonly doubts: List<Feature> = [],
}

// She built the display, so she starts out knowing all of it.
pub fn Seller.new(piles: Piles, wariness: Wariness = Wariness {}) -> Seller {
  Seller { wariness, memory: Memory.of(piles) }
}

// What she would notice if she turned round now.
pub fn Seller.differences(self, piles: Piles) -> List<Feature> {
  claim every feature: Feature {
    result.has(feature) == visibly_differs(piles, @corner, feature, @memory.belief(feature))
  }

  // The order is fixed, so it can't depend on anything that she doesn't see.
  claim result == all_features.filter(
    feature => visibly_differs(piles, @corner, feature, @memory.belief(feature))
  )

  prove every feature: Feature { all_features.has(feature) }
  all_features.filter(feature => shows_change(piles, @corner, feature, @memory.belief(feature)))
}

// She compares the stall with her memory, and then remembers it as it looks now. Returns what she
// noticed.
pub fn Seller.look(edit self, piles: Piles) -> List<Feature> {
  claim every feature: Feature {
    result.has(feature) == visibly_differs(piles, @corner, feature, (old @memory).belief(feature))
  }

  claim result == (old self).differences(piles)
  claim @doubts == old @doubts + result and @corner == old @corner

  // She never accuses the monkey over something that's as she remembers it.
  claim every feature in result { true_count(piles, feature) != (old @memory).recall(feature) }

  // She learns what's visible. Of what she didn't notice, only a guess can change, and only
  // downward.
  claim every feature: Feature {
    if is_visible(piles, @corner, feature) { @memory.recall(feature) == true_count(piles, feature) }
  }

  claim every feature: Feature {
    (before, after) = ((old @memory).belief(feature), @memory.belief(feature))
    result.has(feature) or after == before or (before.is_guess and after.count <= before.count)
  }

  // Of a pile that has sunk out of sight, she learns only that much.
  claim every feature: Feature {
    @memory.belief(feature)
      == remembered_after_look(piles, @corner, feature, (old @memory).belief(feature))
  }

  // A new guess is lower than what she believed before, and never lower than the pile.
  claim every feature: Feature {
    (before, after) = ((old @memory).belief(feature), @memory.belief(feature))
    if after != before and not is_visible(piles, @corner, feature) {
      after.is_guess and true_count(piles, feature) <= after.count < before.count
    }
  }

  noticed = @differences(piles)
  for at, feature in all_features {
    invariant every other: Feature {
      before = (old @memory).belief(other)
      @memory.belief(other)
        == if all_features[..at].has(other) {
          remembered_after_look(piles, @corner, other, before)
        } else {
          before
        }
    }

    @memory.revise(piles, @corner, feature)
  }

  @doubts.extend(noticed)
  noticed
}

// A corner's extra lots: two for each of today's doubts, and one for each of yesterday's.
pub fn Seller.suspicion(self, corner: Corner) -> Size {
  // The piles are numbered in pairs, in the order of the corners.
  claim result
    == 2 * @doubts.count(feature => feature.pile / 2 == Int(corner))
      + @wariness.yesterday.count(doubted => doubted == corner)

  2 * @doubts.count(feature => corner_of(feature.pile) == corner)
    + @wariness.yesterday.count(doubted => doubted == corner)
}

// She draws her next corner from these, in which each corner is once, and more if it's suspicious.
pub fn Seller.lots(self) -> List<Corner> {
  claim every corner: Corner { result.count(lot => lot == corner) == 1 + @suspicion(corner) }

  // No corner is ever safe, and raising her suspicion of one never pays.
  claim every corner: Corner { result.has(corner) }
  claim every a: Corner {
    every b: Corner {
      if @suspicion(a) > @suspicion(b) {
        result.count(lot => lot == a) > result.count(lot => lot == b)
      }
    }
  }

  suspects = @doubts.map(feature => corner_of(feature.pile))
  Corner.all + suspects + suspects + @wariness.yesterday
}

pub fn Seller.walk(edit self, edit rng: Rng) {
  // Walking past the stall teaches her nothing.
  claim @memory == old @memory and @doubts == old @doubts
  claim identical((@corner, rng), draw_lot(@lots(), old rng))

  lots = @lots()
  @corner = lots[rng.below(lots.size)]
}

// For claims: the lot that the generator's next number picks, with every lot as likely as any
// other, and the generator after that.
pub fn draw_lot(lots: [Corner], take rng: Rng) -> (Corner, Rng) {
  require lots.size > 0

  at = rng.below(lots.size)
  (lots[at], rng)
}

// What a customer bought: `count` bananas from the bunch on one pile.
pub data Sale { pile: PileId, count: Purchase }

pub type Purchase = Int where 1 <= it <= 2

// Sells the chef two bananas from the fullest bunch on her shelf, and anyone else one from the
// nearest bunch in her corner. Returns none if she has no bunch to offer.
pub fn Seller.sell(edit self, customer: Customer, edit stall: Stall) -> Sale? {
  // A sale makes nothing look wrong that looked right.
  claim every feature: Feature {
    if (old @memory).recall(feature) == true_count(old stall.piles, feature) {
      @memory.recall(feature) == true_count(stall.piles, feature)
    }
  }

  claim is_right_sale(old self, customer, old stall.piles, result)

  // The bananas go from her side of that bunch. She notes that, and learns nothing else.
  claim every feature: Feature {
    if result is some(sale)
        and sale.pile == feature.pile
        and feature.aspect == :bunch(@corner.side) {
      true_count(stall.piles, feature) == true_count(old stall.piles, feature) - sale.count
        and @memory.recall(feature) == true_count(stall.piles, feature)
    } else {
      true_count(stall.piles, feature) == true_count(old stall.piles, feature)
        and @memory.belief(feature) == (old @memory).belief(feature)
    }
  }

  claim stall.sold == old stall.sold + if result is some(sale) { sale.count } else { 0 }
  claim stall.in_hand == old stall.in_hand and stall.stash == old stall.stash
  claim stall.total == old stall.total
  claim @corner == old @corner and @doubts == old @doubts

  side = @corner.side
  offers = @bunches_on_offer(stall.piles)
  (choice, wanted): (PileId?, Purchase) = if customer is :chef {
    (offers.max_by(id => @fullness(stall.piles, id)), 2)
  } else {
    (offers.first_where(id => corner_of(id) == @corner), 1)
  }

  pile = try choice
  showing = stall.piles[pile].bananas_in(:bunch(side))
  count = min(wanted, showing)
  stall.sell(pile, side, count)
  @memory.note(Feature { pile, aspect: :bunch(side) }, :exactly(showing - count))
  Sale { pile, count }
}

// The piles on her shelf whose bunches show her a banana, with the nearest first.
fn Seller.bunches_on_offer(self, piles: Piles) -> List<PileId> {
  List
    .filled_by(piles_per_shelf, depth => pile_at(@corner.shelf, @corner.side, depth))
    .filter(id => is_in_view(piles, @corner, id) and piles[id].bananas_in(:bunch(@corner.side)) > 0)
}

// She can't see the far side of a bunch, so she counts that as she remembers it.
fn Seller.fullness(self, piles: Piles, id: PileId) -> Size {
  far_side = Feature { pile: id, aspect: :bunch(@corner.side.opposite()) }
  piles[id].bananas_in(:bunch(@corner.side)) + @memory.recall(far_side)
}

// The chef gets two, or the only one, from a bunch that she prefers to every other that she can
// find. Everyone else gets the usual sale.
pub spec fn is_right_sale(her: Seller, customer: Customer, piles: Piles, sale: Sale?) -> Bool {
  if customer is not :chef { return sale == usual_sale(piles, her.corner) }
  bought = sale else return every id: PileId { not can_find(piles, her.corner, id) }
  showing = true_count(piles, Feature { pile: bought.pile, aspect: :bunch(her.corner.side) })
  can_find(piles, her.corner, bought.pile)
    and bought.count == (if showing == 1 { 1 } else { 2 })
    and every other: PileId {
      if other != bought.pile and can_find(piles, her.corner, other) {
        prefers(her, piles, bought.pile, other)
      }
    }
}

spec fn can_find(piles: Piles, corner: Corner, id: PileId) -> Bool {
  (id < 4) == (corner.shelf is :upper) and shows_a_banana(piles, corner, id)
}

// Whether the bunch on `a` seems fuller to her than the one on `b`, or as full and is nearer.
spec fn prefers(her: Seller, piles: Piles, a: PileId, b: PileId) -> Bool {
  lead = seems_to_hold(her, piles, a) - seems_to_hold(her, piles, b)
  lead > 0 or (lead == 0 and if her.corner.side is :left { a < b } else { a > b })
}

spec fn seems_to_hold(her: Seller, piles: Piles, id: PileId) -> Int {
  match her.corner.side {
    :left => piles[id].left + her.memory.piles[id].right
    :right => her.memory.piles[id].left + piles[id].right
  }
}

// One banana, from the nearest pile in her corner that shows her one.
spec fn usual_sale(piles: Piles, corner: Corner) -> Sale? {
  (outer, inner): (PileId, PileId) = match corner {
    :upper_left => (0, 1)
    :upper_right => (3, 2)
    :lower_left => (4, 5)
    :lower_right => (7, 6)
  }

  if shows_a_banana(piles, corner, outer) { return Sale { pile: outer, count: 1 } }
  if shows_a_banana(piles, corner, inner) { Sale { pile: inner, count: 1 } } else { none }
}

pub spec fn shows_a_banana(piles: Piles, corner: Corner, id: PileId) -> Bool {
  has_line_of_sight(piles, corner, id)
    and (if corner.side is :left { piles[id].left } else { piles[id].right }) > 0
}
