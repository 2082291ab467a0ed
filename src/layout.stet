// The shape of the stall: two shelves of four piles, with a corner at each end of each shelf.
//
//     upper left   0 1  scales  2 3   upper right
//     lower left   4 5  limes   6 7   lower right

pub type Side = left | right
pub type Shelf = upper | lower

pub table Corner | shelf: Shelf | side: Side | title: Str {
  upper_left     | :upper       | :left      | "top left"
  upper_right    | :upper       | :right     | "top right"
  lower_left     | :lower       | :left      | "bottom left"
  lower_right    | :lower       | :right     | "bottom right"
}

pub const pile_count = 8
pub const piles_per_shelf = 4

pub type PileId = Int where 0 <= it < pile_count

// A position along a shelf.
pub type Slot = Int where 0 <= it < piles_per_shelf

pub fn Side.opposite(self) -> Side {
  if self is :left { :right } else { :left }
}

pub fn shelf_of(id: PileId) -> Shelf {
  if id < piles_per_shelf { :upper } else { :lower }
}

// How many piles lie between this one and that end of its shelf.
pub fn depth_of(id: PileId, end: Side) -> Slot {
  slot = id % piles_per_shelf
  if end is :left { slot } else { piles_per_shelf - 1 - slot }
}

// The pile on a shelf that has `depth` piles between it and that end.
pub fn pile_at(shelf: Shelf, end: Side, depth: Slot) -> PileId {
  claim shelf_of(result) == shelf and depth_of(result, end) == depth

  slot = if end is :left { depth } else { piles_per_shelf - 1 - depth }
  if shelf is :upper { slot } else { piles_per_shelf + slot }
}

pub table corner_of(id: PileId) -> Corner {
  0 or 1 => :upper_left
  2 or 3 => :upper_right
  4 or 5 => :lower_left
  else   => :lower_right
}

// A corner holds the two piles that are nearest to it.
claim every id: PileId {
  corner_of(id).shelf == shelf_of(id) and depth_of(id, corner_of(id).side) <= 1
}

expect pile_at(:upper, :left, 0) == 0 and pile_at(:upper, :right, 0) == 3
expect pile_at(:lower, :left, 1) == 5 and pile_at(:lower, :right, 1) == 6
