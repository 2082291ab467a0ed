// How the seller chooses her next corner: by lots, of which a suspicious corner has more.
part of seller

import random { Rng }

// A corner's extra lots: two for each of today's doubts, and one for each of yesterday's.
pub fn Seller.suspicion(self, corner: Corner) -> Size {
  // The piles are numbered in pairs, in the order of the corners.
  claim result
    == 2 * @doubts.count(feature => feature.pile / 2 == Int(corner))
      + @wariness.yesterday.count(doubted => doubted == corner)

  2 * @doubts.count(feature => corner_of(feature.pile) == corner)
    + @wariness.yesterday.count(doubted => doubted == corner)
}

// She draws her next corner from these, in which each corner is once, and more if it's suspicious.
pub fn Seller.lots(self) -> List<Corner> {
  claim every corner: Corner { result.count(lot => lot == corner) == 1 + @suspicion(corner) }

  // No corner is ever safe, and raising her suspicion of one never pays.
  claim every corner: Corner { result.has(corner) }
  claim every a: Corner {
    every b: Corner {
      if @suspicion(a) > @suspicion(b) {
        result.count(lot => lot == a) > result.count(lot => lot == b)
      }
    }
  }

  suspects = @doubts.map(feature => corner_of(feature.pile))
  Corner.all + suspects + suspects + @wariness.yesterday
}

pub fn Seller.walk(edit self, edit rng: Rng) {
  // Walking past the stall teaches her nothing.
  claim @memory == old @memory and @doubts == old @doubts
  claim identical((@corner, rng), draw_lot(@lots(), old rng))

  lots = @lots()
  @corner = lots[rng.below(lots.size)]
}

// For claims: the lot that the generator's next number picks, with every lot as likely as any
// other, and the generator after that.
pub fn draw_lot(lots: [Corner], take rng: Rng) -> (Corner, Rng) {
  require lots.size > 0

  at = rng.below(lots.size)
  (lots[at], rng)
}
