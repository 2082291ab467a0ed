// Where every banana and lime is. Only this module can move one.
import ./layout { PileId, Side }
import ./pile { Count, Part, Pile, Piles, bananas_on }

// A monkey has four paws, and each holds a banana or a lime.
pub const paws = 4

const limes_in_a_crate = 9

pub type Stall {
  pub readonly piles: Piles,
  pub readonly sold: Size = 0,
  pub readonly in_hand: Size = 0,
  pub readonly stash: Size = 0,
  pub readonly total: Int,
  pub readonly limes_in_hand: Size = 0,
  pub readonly limes_in_crate: Size = limes_in_a_crate,
}
  // Every banana is on the stall, sold, in hand or in the stash, and the total never changes.
  claim bananas_on(@piles) + @sold + @in_hand + @stash == @total
  claim every method { @total == old @total }
  claim @in_hand + @limes_in_hand <= paws

  // No lime is made or lost either.
  claim every method { all_limes(self) == all_limes(old self) }

spec fn all_limes(stall: Stall) -> Int {
  stall.piles.sum(pile => pile.limes) + stall.limes_in_hand + stall.limes_in_crate
}

pub table Refusal | message: Str {
  paws_full       | "All four paws are full. Space stashes the bananas."
  only_limes      | "All four paws hold limes. R puts one back at the crate."
  nothing_there   | "There's nothing left to take there."
  no_banana       | "You have no banana to put back."
  no_lime         | "You have no lime. Fetch one from the crate."
  no_limes_left   | "You have no lime, and the crate is empty."
  no_room         | "There's no room for it there."
  no_pile         | "There's no pile here."
  wrong_key       | "Only E fetches a lime from the crate."
  nothing_missing | "Nothing missing here!"
}

pub fn Stall.new(piles: Piles) -> Stall {
  claim result.piles == piles and result.total == bananas_on(piles)

  Stall { piles, total: bananas_on(piles) }
}

pub fn Stall.has_free_paw(self) -> Bool { @in_hand + @limes_in_hand < paws }

// A dive frees only the paws that hold bananas.
fn Stall.why_no_paw(self) -> Refusal {
  if @in_hand > 0 { :paws_full } else { :only_limes }
}

fn Stall.why_no_lime(self) -> Refusal {
  if @limes_in_crate > 0 { :no_lime } else { :no_limes_left }
}

pub fn Stall.steal(edit self, id: PileId, part: Part) {
  claim succeeds == ((old self).has_free_paw() and (old @piles[id]).bananas_in(part) > 0)
  claim if succeeds { @in_hand == old @in_hand + 1 } else { identical(self, old self) }

  if @piles[id].bananas_in(part) == 0 { fail Refusal.nothing_there }
  if not @has_free_paw() { fail @why_no_paw() }
  @piles[id].remove_banana(part)
  @in_hand += 1
}

pub fn Stall.put_back(edit self, id: PileId, part: Part) {
  if @in_hand == 0 { fail Refusal.no_banana }
  if not @piles[id].has_room(part) { fail Refusal.no_room }
  @piles[id].add_banana(part)
  @in_hand -= 1
}

pub fn Stall.turn_bunch(edit self, id: PileId) { @piles[id] = @piles[id].turned() }

pub fn Stall.fetch_lime(edit self) {
  if @limes_in_crate == 0 { fail Refusal.nothing_there }
  if not @has_free_paw() { fail @why_no_paw() }
  @limes_in_crate -= 1
  @limes_in_hand += 1
}

pub fn Stall.return_lime(edit self) {
  if @limes_in_hand == 0 { fail @why_no_lime() }
  @limes_in_hand -= 1
  @limes_in_crate += 1
}

// Raises a pile by pushing a lime under it.
pub fn Stall.prop(edit self, id: PileId) {
  if @limes_in_hand == 0 { fail @why_no_lime() }
  if not @piles[id].has_room(:heap) { fail Refusal.no_room }
  @piles[id].limes += 1
  @limes_in_hand -= 1
}

pub fn Stall.pull_lime(edit self, id: PileId) {
  if @piles[id].limes == 0 { fail Refusal.nothing_there }
  if not @has_free_paw() { fail @why_no_paw() }
  @piles[id].limes -= 1
  @limes_in_hand += 1
}

// Puts a banana in the place of a lime, which needs no free paw.
pub fn Stall.replace_lime(edit self, id: PileId) {
  if @in_hand == 0 { fail Refusal.no_banana }
  before = @piles[id]
  if before.limes == 0 { fail Refusal.nothing_there }
  @piles[id] = Pile { ..before, loose: before.loose + 1, limes: before.limes - 1 }
  @in_hand -= 1
  @limes_in_hand += 1
}

// The monkey keeps hold of any limes.
pub fn Stall.stash_bananas(edit self) {
  claim @stash == old @stash + old @in_hand and @in_hand == 0

  @stash += @in_hand
  @in_hand = 0
}

pub fn Stall.sell(edit self, id: PileId, side: Side, count: Count) {
  require @piles[id].bananas_in(:bunch(side)) >= count
  claim @sold == old @sold + count

  if side is :left { @piles[id].left -= count } else { @piles[id].right -= count }
  @sold += count
}

// The seller recovers what's in hand and half the stash, and sells them off as bruised. Returns how
// many that was. An odd banana stays with the monkey.
pub fn Stall.confiscate(edit self) -> Size {
  claim @in_hand == 0 and @stash == (old @stash + 1) / 2 and @sold == old @sold + result

  recovered = @in_hand + @stash / 2
  @stash -= @stash / 2
  @in_hand = 0
  @sold += recovered
  recovered
}
