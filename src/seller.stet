// The seller: where she stands, and what she makes of the stall when she looks at it.
part lottery, selling

import ./layout { Corner, corner_of }
import ./memory { Memory }
import ./pile { Piles }
import ./sight { Feature, all_features, is_visible, shows_change }
import ./sight { remembered_after_look, true_count, visibly_differs }

// Which of the day's doubts gives the monkey away.
pub type Patience = Int where 3 <= it <= 5

// How she feels as a day begins. The defaults are those of a single day.
pub data Wariness {
  patience: Patience = 5,
  // The corner of each doubt that she had the day before.
  yesterday: List<Corner> = [],
}

pub type Seller {
  pub readonly wariness: Wariness = Wariness {},
  pub readonly corner: Corner = :upper_left,
  pub readonly memory: Memory,
  // Every difference that she has noticed today.
  pub readonly doubts: List<Feature> = [],
}

// She built the display, so she starts out knowing all of it.
pub fn Seller.new(piles: Piles, wariness: Wariness = Wariness {}) -> Seller {
  Seller { wariness, memory: Memory.of(piles) }
}

// What she would notice if she turned round now.
pub fn Seller.differences(self, piles: Piles) -> List<Feature> {
  claim result == visible_differences(self, piles)

  all_features.filter(feature => shows_change(piles, @corner, feature, @memory.belief(feature)))
}

// She compares the stall with her memory, and then remembers it as it looks now. Returns what she
// noticed.
pub fn Seller.look(edit self, piles: Piles) -> List<Feature> {
  // She notices just what visibly differs, and each is a doubt.
  claim result == visible_differences(old self, piles)
  claim @doubts == old @doubts + result and @corner == old @corner

  // She learns what she sees, and of a pile that has sunk out of sight only that much.
  claim every feature: Feature {
    @memory.belief(feature)
      == remembered_after_look(piles, @corner, feature, (old @memory).belief(feature))
  }

  // She never accuses the monkey over something that's as she remembers it. This follows from the
  // first claim, and stays to check `visibly_differs`.
  claim every feature in result { true_count(piles, feature) != (old @memory).recall(feature) }

  // A new guess is lower than what she believed before, and never lower than the pile. This follows
  // from the claim on her memory, and stays because the prover needs it for a Day's claims.
  claim every feature: Feature {
    (before, after) = ((old @memory).belief(feature), @memory.belief(feature))
    if after != before and not is_visible(piles, @corner, feature) {
      after.is_guess and true_count(piles, feature) <= after.count < before.count
    }
  }

  noticed = @differences(piles)
  for at, feature in all_features {
    invariant every other: Feature {
      before = (old @memory).belief(other)
      @memory.belief(other)
        == if all_features[..at].has(other) {
          remembered_after_look(piles, @corner, other, before)
        } else {
          before
        }
    }

    @memory.revise(piles, @corner, feature)
  }

  @doubts.extend(noticed)
  noticed
}

// The features that visibly differ from her memory. Their order is fixed, so it can't depend on
// anything that she doesn't see.
pub spec fn visible_differences(her: Seller, piles: Piles) -> [Feature] {
  all_features.filter(
    feature => visibly_differs(piles, her.corner, feature, her.memory.belief(feature))
  )
}
