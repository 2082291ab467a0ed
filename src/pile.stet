// One pile of the display: a heap of loose fruit, with a two-sided bunch on top.
import ./layout { Side, pile_count }

// The most bananas on one side of a bunch, and the most layers in a heap.
pub const max_count = 3

pub type Count = Int where 0 <= it <= max_count

// `left` and `right` are the bananas on each side of the bunch. `loose` bananas and `limes` make up
// the heap, at one to a layer.
pub data Pile { left: Count, right: Count, loose: Count, limes: Count = 0 }
  where loose + limes <= max_count

pub type Piles = [Pile; pile_count]

// A part of a pile that holds bananas.
pub type Part = bunch(Side) | heap

// A pile as the seller builds it in the morning.
pub fn Pile.full(height: Count) -> Pile {
  Pile { left: max_count, right: max_count, loose: height }
}

pub fn Pile.height(self) -> Count { @loose + @limes }

pub fn Pile.bananas(self) -> Size { @left + @right + @loose }

pub fn Pile.bananas_in(self, part: Part) -> Count {
  match part {
    :bunch(:left) => @left
    :bunch(:right) => @right
    :heap => @loose
  }
}

pub fn Pile.has_room(self, part: Part) -> Bool {
  (if part is :heap { @height() } else { @bananas_in(part) }) < max_count
}

pub fn Pile.remove_banana(edit self, part: Part) {
  require @bananas_in(part) > 0

  match part {
    :bunch(:left) => @left -= 1
    :bunch(:right) => @right -= 1
    :heap => @loose -= 1
  }
}

pub fn Pile.add_banana(edit self, part: Part) {
  require @has_room(part)

  match part {
    :bunch(:left) => @left += 1
    :bunch(:right) => @right += 1
    :heap => @loose += 1
  }
}

pub fn Pile.turned(self) -> Pile { Pile { ..self, left: @right, right: @left } }

pub fn bananas_on(piles: Piles) -> Int { piles.sum(pile => pile.bananas()) }

expect Pile.full(2).bananas() == 8

expect Pile { left: 1, right: 3, loose: 1, limes: 2 }.turned()
  == Pile { left: 3, right: 1, loose: 1, limes: 2 }
