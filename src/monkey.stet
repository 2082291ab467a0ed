// Where the monkey can stand, and what each of its tricks does to the stall.
import ./layout { Corner, PileId, Shelf }
import ./memory { Impression }
import ./pile { Count, Part, Pile, Piles }
import ./seller { Seller }
import ./sight { Aspect, Feature, has_line_of_sight, is_in_view }
import ./stall { Refusal, Stall }

// Each shelf has two piles, then the scales or the crate of limes, and then two more piles.
pub type Column = Int where 0 <= it <= 4

pub data Spot { shelf: Shelf, column: Column }

// The monkey drops from the awning onto the scales.
pub const scales = Spot { shelf: :upper, column: 2 }
pub const crate = Spot { shelf: :lower, column: 2 }

pub type Direction = left | right | up | down
pub type Trick = take_from(Part) | turn | lime | put_back

pub fn Spot.of(id: PileId) -> Spot {
  claim result.pile() == id

  slot = id % 4
  Spot { shelf: layout.shelf_of(id), column: if slot < 2 { slot } else { slot + 1 } }
}

pub fn Spot.pile(self) -> PileId? {
  if @column == 2 { return none }
  layout.pile_at(@shelf, :left, if @column < 2 { @column } else { @column - 1 })
}

// A step off the edge of the stall goes nowhere.
pub fn Spot.step(self, direction: Direction) -> Spot {
  match direction {
    :left => Spot { ..self, column: max(@column - 1, 0) }
    :right => Spot { ..self, column: min(@column + 1, 4) }
    :up => Spot { ..self, shelf: :upper }
    :down => Spot { ..self, shelf: :lower }
  }
}

// The monkey can crouch at a pile that she can't see, but the scales and the crate are always in
// her view.
pub fn Spot.is_exposed(self, piles: Piles, corner: Corner) -> Bool {
  claim result == is_in_sight(self, piles, corner)

  id = @pile() else return true
  is_in_view(piles, corner, id)
}

pub spec fn is_in_sight(spot: Spot, piles: Piles, corner: Corner) -> Bool {
  if spot.pile() is some(id) { has_line_of_sight(piles, corner, id) } else { true }
}

pub fn perform(trick: Trick, spot: Spot, seller: Seller, edit stall: Stall) {
  claim stall.total == old stall.total

  // A trick reaches only the pile where the monkey stands, and never the stash.
  claim every id: PileId { spot.pile() == id or stall.piles[id] == old stall.piles[id] }
  claim stall.stash == old stall.stash

  id = spot.pile() else {
    match trick {
      :lime if spot == crate => stall.fetch_lime()
      :take_from(_) if spot == crate => fail Refusal.wrong_key
      :put_back if spot == crate => stall.return_lime()
      else => fail Refusal.no_pile
    }

    return
  }

  match trick {
    :take_from(:heap) if stall.piles[id].loose == 0 => stall.pull_lime(id)
    :take_from(part) => stall.steal(id, part)
    :turn => stall.turn_bunch(id)
    :lime => stall.prop(id)
    :put_back => put_back(id, seller, edit stall)
  }
}

// There's no time to choose, so a banana goes where she's likeliest to miss it.
fn put_back(id: PileId, seller: Seller, edit stall: Stall) {
  claim if succeeds {
    is_restoring(old stall.piles[id], stall.piles[id], seller.memory.piles[id])
  }

  pile = stall.piles[id]
  (near, far) = (seller.corner.side, seller.corner.side.opposite())
  if pile.bananas_in(:bunch(near)) < expected(seller, id, :bunch(near)) {
    stall.put_back(id, :bunch(near))
  } else if pile.height() < expected(seller, id, :height) {
    stall.put_back(id, :heap)
  } else if pile.loose < expected(seller, id, :height) - expected(seller, id, :limes) {
    stall.replace_lime(id)
  } else if pile.bananas_in(:bunch(far)) < expected(seller, id, :bunch(far)) {
    stall.put_back(id, :bunch(far))
  } else {
    fail Refusal.nothing_missing
  }
}

fn expected(seller: Seller, id: PileId, aspect: Aspect) -> Count {
  seller.memory.recall(Feature { pile: id, aspect })
}

// The pile gains one banana. That doesn't make its bunch fuller or its heap taller than she
// remembers, and a lime makes way only for a banana that she misses.
pub spec fn is_restoring(before: Pile, after: Pile, remembered: Impression) -> Bool {
  after.bananas() == before.bananas() + 1
    and after.left <= max(before.left, remembered.left)
    and after.right <= max(before.right, remembered.right)
    and after.height() <= max(before.height(), remembered.height.count)
    and (after.limes == before.limes or after.loose <= remembered.height.count - remembered.limes)
}
