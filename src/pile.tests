// This counts without the game's own helpers.
pub fn count_bananas(piles: Piles) -> Int { piles.sum(pile => pile.left + pile.right + pile.loose) }
