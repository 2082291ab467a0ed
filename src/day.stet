// One day at the market: a customer, a raid and a look, until closing time or the monkey is caught.
part two_stalls

import random { Rng }
import ./customers { Customer }
import ./layout { PileId, pile_count }
import ./memory { Memory }
import ./monkey { Direction, Spot, Trick, is_in_sight, is_restoring, scales }
import ./pile { Count, Pile, Piles, bananas_on }
import ./seller { Sale, Seller, Wariness, draw_lot, is_right_sale, visible_differences }
import ./sight { Belief, Feature, look_alike, remembered_after_look, true_count, visibly_differs }
import ./stall { Stall }

// The heights of a shelf's piles. Every pile can be seen from at least one end.
const skylines: List<[Count; 4]> = [
  [2, 3, 3, 2],
  [2, 3, 3, 3],
  [3, 3, 3, 2],
  [2, 2, 3, 3],
  [3, 3, 2, 2],
]

// Something that she sees is wrong.
pub type Finding = monkey(Spot) | difference(Feature)

// What came of a look. `expected` is her memory from just before it.
pub data Verdict {
  expected: Memory,
  noticed: List<Feature> = [],
  giveaway: Finding? = none,
  recovered: Size = 0,
}

// All that the look found, with the giveaway first.
pub fn Verdict.findings(self) -> List<Finding> {
  claim if @giveaway is some(giveaway) { result.first() == giveaway }
  claim every feature in @noticed { result.has(:difference(feature)) }
  claim every finding in result {
    finding == @giveaway or (finding is :difference(feature) and @noticed.has(feature))
  }

  differences = @noticed.map(feature => Finding.difference(feature))
  giveaway = @giveaway else return differences
  [giveaway] + differences.filter(finding => finding != giveaway)
}

pub data Raid { customer: Customer, time_left: Duration, sale: Sale? }

pub type Phase = watching(Verdict) | distracted(Raid)

// The stall at one of her looks, and how she then believed it to be.
pub data Snapshot { piles: Piles, believed: Memory }

pub type Action = step(Direction) | trick(Trick) | dive

pub type Day {
  pub readonly stall: Stall,
  pub readonly seller: Seller,
  // Where the monkey is on the stall, or none under the awning.
  pub readonly monkey: Spot? = none,
  pub readonly phase: Phase,
  pub readonly morning: Piles,
  // The customers who are still to come.
  pub readonly queue: List<Customer>,
  // One for each look so far.
  pub readonly album: List<Snapshot> = [],
  rng: Rng,
  // How high each pile really was when she last saw it, or changed her mind about its height.
  judged_heights: ProofOnly<List<Count>>,
}
  // However a raid ends, she looks, and the monkey takes the consequences.
  claim every method {
    if (old @phase) is :distracted(_) and @phase is :watching(verdict) {
      is_honest_look(old @seller, @seller, @stall.piles, verdict)
        and is_right_giveaway(old @monkey, @seller, @stall.piles, verdict)
        and is_right_settlement(old @stall, @stall, verdict)
    }
  }

  // The bananas that the stall accounts for are the ones that she set out in the morning.
  claim @stall.total == bananas_on(@morning)
  claim every method { @morning == old @morning }

  // What gave the monkey away is there for her to see, for as long as it's marked.
  claim if @phase is :watching(verdict) and verdict.giveaway is some(giveaway) {
    match giveaway {
      :monkey(spot) => @monkey == spot and is_in_sight(spot, @stall.piles, @seller.corner)
      :difference(feature) =>
        visibly_differs(@stall.piles, @seller.corner, feature, verdict.expected.belief(feature))
    }
  }

  // Nothing on the stall moves while she's watching it.
  claim every method {
    if (old @phase) is :watching(_) and @phase is :watching(_) { @stall.piles == old @stall.piles }
  }

  // Every raid begins with a fresh draw among her lots, whatever she has seen so far. She moves at
  // no other time, so she stays in one corner for the whole of a raid.
  claim every method {
    if (old @phase) is :watching(_) and @phase is :distracted(_) {
      identical((@seller.corner, @rng), draw_lot((old @seller).lots(), old @rng))
    } else {
      @seller.corner == old @seller.corner and identical(@rng, old @rng)
    }
  }

  // She notices nothing behind her back.
  claim every method {
    if @phase is :distracted(_) { @seller.doubts == old @seller.doubts }
  }

  // Her mind changes only as a raid begins, with a sale, or as it ends, with a look.
  claim every method {
    if (@phase is :watching(_)) == ((old @phase) is :watching(_)) { @seller == old @seller }
  }

  // She finds that a pile has sunk or grown only if it really has, since she last saw it or
  // changed her mind about its height.
  claim every method {
    if (old @phase) is :distracted(_) and @phase is :watching(verdict) {
      every id: PileId {
        (then, now) = ((old @judged_heights)[id], @stall.piles[id].height())
        if verdict.noticed.has(Feature { pile: id, aspect: :height }) {
          if now < verdict.expected.piles[id].height.count { now < then } else { now > then }
        }
      }
    }
  }

  // She knew each pile's height when she last judged it, or else guessed no lower than it was. The
  // prover needs this for the claim above.
  claim @judged_heights.size == pile_count
  claim every id: PileId {
    remembered = @seller.memory.belief(Feature { pile: id, aspect: :height })
    then = @judged_heights[id]
    if remembered.is_guess { then <= remembered.count } else { then == remembered.count }
  }

  // She's just as wary all day.
  claim every method { @seller.wariness == old @seller.wariness }

  // The day always ends when her patience does, and nothing changes once it's over.
  claim @seller.doubts.size < @seller.wariness.patience
    or (@phase is :watching(verdict) and verdict.giveaway is not none)
  claim every method {
    if (old self).is_over() { identical(self, old self) }
  }

  // Each look empties the monkey's hands, which is why the evening's sum can leave them out.
  claim if @phase is :watching(_) { @stall.in_hand == 0 }

  // The album has a page for each customer who has gone, and the last shows the stall that she saw.
  claim @album.size + @queue.size + (if @phase is :distracted(_) { 1 } else { 0 })
    == Customer.all.size
  claim if @phase is :watching(verdict) {
    if @album.last() is some(page) { page.piles == @stall.piles } else { verdict.giveaway is none }
  }

pub fn Day.new(seed: Int, wariness: Wariness = Wariness {}) -> Day {
  claim result.seller.wariness == wariness and not result.is_over()

  // She starts with no doubts, and with all her bananas on the stall just as she remembers them.
  claim result.stall.piles == result.morning and result.seller.doubts.is_empty()
  claim every feature: Feature {
    result.seller.memory.belief(feature) == Belief { count: true_count(result.morning, feature) }
  }

  var rng = random.new(seed)
  upper = skylines[rng.below(skylines.size)]
  lower = skylines[rng.below(skylines.size)]
  var piles: Piles = [Pile.full(0); 8]
  for slot in 0..4 {
    piles[slot] = Pile.full(upper[slot])
    piles[4 + slot] = Pile.full(lower[slot])
  }

  var queue: List<Customer> = copy Customer.all
  rng.shuffle(edit queue)
  seller = Seller.new(piles, wariness)
  phase = Phase.watching(Verdict { expected: seller.memory })
  Day {
    stall: Stall.new(piles),
    seller,
    phase,
    morning: piles,
    queue,
    rng,
    judged_heights: proof_only(piles.map(pile => pile.height())),
  }
}

pub fn Day.giveaway(self) -> Finding? {
  if @phase is :watching(verdict) { verdict.giveaway } else { none }
}

pub fn Day.is_over(self) -> Bool {
  // The day lasts until the monkey is caught, or she has looked after the tenth customer.
  claim result == (@giveaway() is not none or @album.size == 10)

  @phase is :watching(verdict) and (verdict.giveaway is not none or @queue.is_empty())
}

pub fn Day.customers_so_far(self) -> Int { Customer.all.size - @queue.size }

// She makes a sale from where she has just looked, and the customer draws her off to the corner
// from which she'll look next.
pub fn Day.call_customer(edit self) {
  claim if (old @phase) is :distracted(_) or (old self).is_over() { identical(self, old self) }

  // Otherwise the next customer comes, and the monkey has the whole of that one's time.
  claim if (old @phase) is :watching(_) and not (old self).is_over() {
    @phase is :distracted(raid)
      and old @queue == [raid.customer] + @queue
      and raid.time_left == raid.customer.time
      and is_right_sale(old @seller, raid.customer, old @stall.piles, raid.sale)
      and @stall.sold == old @stall.sold + (if raid.sale is some(sale) { sale.count } else { 0 })
      and @monkey is none
  }

  // Nobody buys more than two bananas, and only the chef more than one. They come off one bunch.
  claim @stall.sold - old @stall.sold <= if (old @queue).first() == :chef { 2 } else { 1 }
  claim every id: PileId {
    (before, after) = (old @stall.piles[id], @stall.piles[id])
    if after != before {
      after.loose == before.loose
        and @phase is :distracted(raid)
        and raid.sale is some(sale)
        and sale.pile == id
    }
  }

  // Her sale makes nothing look wrong that looked right, and costs the monkey nothing.
  claim every feature: Feature {
    if (old @seller.memory).recall(feature) == true_count(old @stall.piles, feature) {
      @seller.memory.recall(feature) == true_count(@stall.piles, feature)
    }
  }

  claim @stall.stash == old @stall.stash

  if @phase is :distracted(_) or @is_over() { return }
  customer = @queue.remove(0)
  sale = @seller.sell(customer, edit @stall)
  @seller.walk(edit @rng)
  @monkey = none
  @phase = :distracted(Raid { customer, time_left: customer.time, sale })
}

pub fn Day.act(edit self, action: Action) {
  // The monkey can act only behind her back, and doing so takes no time off the clock.
  claim if (old @phase) is :watching(_) { identical(self, old self) }
  claim @phase == old @phase

  // Nothing that it does counts as a sale, and a trick that's refused changes nothing.
  claim @stall.sold == old @stall.sold
  claim if fails { identical(self, old self) }

  // It's told to stash bananas only if it holds some, and to fetch a lime only if there is one.
  claim if fails :paws_full { @stall.in_hand > 0 }
  claim if fails :no_lime { @stall.limes_in_crate > 0 }

  // It reaches only the pile where it stands, and puts back only what she would miss there.
  claim every id: PileId {
    (before, after) = (old @stall.piles[id], @stall.piles[id])
    if after != before {
      @monkey is some(spot)
        and spot.pile() == id
        and if action is :trick(:put_back) { is_restoring(before, after, @seller.memory.piles[id]) }
    }
  }

  // With a paw free, it can take any banana from the pile where it stands.
  claim if @phase is :distracted(_)
      and (old @monkey) is some(spot)
      and spot.pile() is some(id)
      and action is :trick(:take_from(part))
      and (old @stall.piles[id]).bananas_in(part) > 0
      and old @stall.in_hand + old @stall.limes_in_hand < 4 {
    succeeds
      and @stall.in_hand == old @stall.in_hand + 1
      and @stall.piles[id].bananas_in(part) == (old @stall.piles[id]).bananas_in(part) - 1
  }

  // A paw gets a lime only from the pile where it stands, or by asking for one at the crate.
  claim if @stall.limes_in_hand > old @stall.limes_in_hand {
    @monkey is some(spot)
      and if spot.pile() is some(id) {
        @stall.piles[id].limes < old @stall.piles[id].limes
      } else {
        spot == monkey.crate and action is :trick(:lime)
      }
  }

  // It can always get away with what it holds, and keeps hold of its limes.
  claim if @phase is :distracted(_) and action is :dive {
    succeeds
      and @monkey is none
      and @stall.limes_in_hand == old @stall.limes_in_hand
      and ((old @monkey) is none or @stall.stash == old @stall.stash + old @stall.in_hand)
  }

  if @phase is :watching(_) { return }
  spot = @monkey else {
    if action is :step(:down) { @monkey = scales }
    return
  }

  match action {
    :step(direction) => @monkey = spot.step(direction)
    :trick(trick) => monkey.perform(trick, spot, @seller, edit @stall)
    :dive => {
      @stall.stash_bananas()
      @monkey = none
    }
  }
}

pub fn Day.pass_time(edit self, time: Duration) {
  // She looks when the clock runs out, and no sooner.
  claim if (old @phase) is :distracted(raid) {
    (@phase is :watching(_)) == (time >= raid.time_left)
  }

  claim if @phase is :distracted(now) {
    (old @phase) is :distracted(before) and now.time_left == before.time_left - time
  }

  // Time alone moves nothing on the stall.
  claim @stall.piles == old @stall.piles and @monkey == old @monkey

  :distracted(raid) = @phase else return
  if time < raid.time_left {
    @phase = :distracted(Raid { ..raid, time_left: raid.time_left - time })
  } else {
    @turn_round()
  }
}

fn Day.turn_round(edit self) {
  require @phase is :distracted(_)
  claim @phase is :watching(_)

  expected = @seller.memory
  noticed = @seller.look(@stall.piles)
  @judged_heights = proof_only(judged_at_look(@judged_heights, @stall.piles, expected, @seller))

  giveaway: Finding? = if @monkey is some(spot) and spot.is_exposed(@stall.piles, @seller.corner) {
    :monkey(spot)
  } else if @seller.doubts.size >= @seller.wariness.patience {
    most_glaring(noticed, expected, @seller.memory).map(feature => Finding.difference(feature))
  } else {
    none
  }

  // A monkey that she hasn't seen gets its bananas away afterward.
  var recovered: Size = 0
  if giveaway is none { @stall.stash_bananas() } else { recovered = @stall.confiscate() }

  // The last picture of a day that ends badly keeps the gaps that she has just seen.
  believed = if giveaway is none { @seller.memory } else { expected }
  @album.push(Snapshot { piles: @stall.piles, believed })
  @phase = :watching(Verdict { expected, noticed, giveaway, recovered })
}

// This goes by what she made of the stall and not by the stall itself, since she can't tell how far
// a pile has sunk once it's out of sight.
fn most_glaring(noticed: [Feature], expected: Memory, seen: Memory) -> Feature? {
  claim if result is some(feature) { noticed.has(feature) } else { noticed.is_empty() }
  claim if result is some(feature) {
    every other in noticed {
      surprise(other, expected, seen) <= surprise(feature, expected, seen)
    }
  }

  noticed.max_by(feature => (seen.recall(feature) - expected.recall(feature)).abs())
}

// The rest says what a look should come to. It restates the code above on purpose, so that a slip
// there can't change both.

// The verdict lists just what differed visibly from her memory. Each is a doubt, and she remembers
// no more than she saw.
spec fn is_honest_look(before: Seller, after: Seller, piles: Piles, verdict: Verdict) -> Bool {
  verdict.expected == before.memory
    and after.doubts == before.doubts + verdict.noticed
    and verdict.noticed == visible_differences(before, piles)
    and every feature: Feature {
      after.memory.belief(feature)
        == remembered_after_look(piles, before.corner, feature, before.memory.belief(feature))
    }
}

// A look judges a pile afresh if she sees it, or changes her mind about its height.
spec fn judged_at_look(
  earlier: [Count],
  piles: Piles,
  expected: Memory,
  her: Seller,
) -> List<Count> {
  require earlier.size == pile_count

  List.filled_by(pile_count, id => {
    has_changed_her_mind = her.memory.piles[id].height.count != expected.piles[id].height.count
    is_judged = sight.has_line_of_sight(piles, her.corner, id) or has_changed_her_mind
    if is_judged { piles[id].height() } else { earlier[id] }
  })
}

// If she sees the monkey, that's the giveaway. Otherwise her patience has to run out, and the
// giveaway is the difference that looked largest to her.
spec fn is_right_giveaway(monkey: Spot?, her: Seller, piles: Piles, verdict: Verdict) -> Bool {
  if monkey is some(spot) and is_in_sight(spot, piles, her.corner) {
    return verdict.giveaway == :monkey(spot)
  }

  if her.doubts.size < her.wariness.patience { return verdict.giveaway is none }
  verdict.giveaway is some(:difference(feature))
    and verdict.noticed.has(feature)
    and every other in verdict.noticed {
      surprise(other, verdict.expected, her.memory)
        <= surprise(feature, verdict.expected, her.memory)
    }
}

spec fn surprise(feature: Feature, expected: Memory, seen: Memory) -> Int {
  (seen.recall(feature) - expected.recall(feature)).abs()
}

// A monkey that gets away keeps everything. One that's caught keeps the larger half of its stash.
spec fn is_right_settlement(before: Stall, after: Stall, verdict: Verdict) -> Bool {
  after.piles == before.piles
    and after.sold == before.sold + verdict.recovered
    and after.stash
      == if verdict.giveaway is none {
        before.stash + before.in_hand
      } else {
        (before.stash + 1) / 2
      }
}
