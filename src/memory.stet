// What the seller remembers of the stall.
//
// The rules read one feature at a time: by `recall` if they only need the number, and by `belief`
// if it matters whether that's a guess. `piles` is for drawing a whole pile, and for claims.
import ./layout { Corner, pile_count }
import ./pile { Count, Pile, Piles }
import ./sight { Belief, Feature, Sighting, remembered_after_look, sighting, true_count }

// How she remembers one pile. Each number is as she last saw it, from wherever she then stood. Only
// the height can be a guess.
pub data Impression { height: Belief, left: Count, right: Count, limes: Count }

// How she remembers a pile of which she has seen everything.
pub fn Impression.of(pile: Pile) -> Impression {
  height = Belief { count: pile.height() }
  Impression { height, left: pile.left, right: pile.right, limes: pile.limes }
}

pub type Memory { pub readonly piles: [Impression; pile_count] }

pub fn Memory.of(piles: Piles) -> Memory {
  claim every feature: Feature {
    result.belief(feature) == Belief { count: true_count(piles, feature) }
  }

  var impressions = [Impression.of(piles[0]); pile_count]
  for id in 1..pile_count { impressions[id] = Impression.of(piles[id]) }

  Memory { piles: impressions }
}

pub fn Memory.belief(self, feature: Feature) -> Belief {
  impression = @piles[feature.pile]
  match feature.aspect {
    :height => impression.height
    :bunch(:left) => Belief { count: impression.left }
    :bunch(:right) => Belief { count: impression.right }
    :limes => Belief { count: impression.limes }
  }
}

pub fn Memory.recall(self, feature: Feature) -> Count { @belief(feature).count }

// How many bananas she believes are on the stall.
pub fn Memory.bananas(self) -> Int {
  @piles.sum(pile => pile.left + pile.right + max(pile.height.count - pile.limes, 0))
}

// This is the only way that her memory changes.
pub fn Memory.note(edit self, feature: Feature, seen: Sighting) {
  belief = @belief(feature).after(seen)
  edit impression = @piles[feature.pile]
  match feature.aspect {
    :height => impression.height = belief
    :bunch(:left) => impression.left = belief.count
    :bunch(:right) => impression.right = belief.count
    :limes => impression.limes = belief.count
  }
}

// Takes in what she sees of a feature from this corner.
pub fn Memory.revise(edit self, piles: Piles, corner: Corner, feature: Feature) {
  // These are for the prover, as steps toward the claim on `Seller.look`.
  claim @belief(feature)
    == remembered_after_look(piles, corner, feature, (old self).belief(feature))

  claim every other: Feature {
    other == feature or @belief(other) == (old self).belief(other)
  }

  @note(feature, sighting(piles, corner, feature))
}
