// What can be seen of the stall from each corner.
part sight_proofs

import ./layout { Corner, PileId, Side, corner_of, depth_of, pile_at, pile_count, shelf_of }
import ./pile { Count, Pile, Piles }

// Something about a pile that the seller can count.
pub type Aspect = height | bunch(Side) | limes

pub data Feature { pile: PileId, aspect: Aspect }

const aspects: [Aspect; 4] = [:height, :bunch(:left), :bunch(:right), :limes]

pub const all_features: List<Feature> = List.filled_by(pile_count * aspects.size, at => Feature {
  pile: at / aspects.size,
  aspect: aspects[at % aspects.size],
})

// None is left out, so a claim about this list is about every feature.
claim every feature: Feature { all_features.has(feature) }

// What one look tells her about a feature. Of a pile behind a taller one, she can tell only that
// it's lower than that.
pub type Sighting = unseen | exactly(Count) | lower_than(Count)

// What she takes a feature to be. She guesses only at the height of a pile that she has noticed
// sink out of sight, and then all that she knows is that it's no taller.
pub data Belief { count: Count, is_guess: Bool = false }

pub fn actual(piles: Piles, feature: Feature) -> Count {
  claim result == true_count(piles, feature)

  pile = piles[feature.pile]
  match feature.aspect {
    :height => pile.height()
    :bunch(side) => pile.bananas_in(:bunch(side))
    :limes => pile.limes
  }
}

// The scales block her view of the corner that's diagonally across from her.
fn is_across(corner: Corner, id: PileId) -> Bool {
  corner_of(id).shelf != corner.shelf and corner_of(id).side != corner.side
}

// The height of the tallest pile between this one and that end of its shelf.
fn cover(piles: Piles, end: Side, id: PileId) -> Count {
  var tallest: Count = 0
  for depth in 0..depth_of(id, end) {
    tallest = max(tallest, piles[pile_at(shelf_of(id), end, depth)].height())
  }

  tallest
}

pub fn is_in_view(piles: Piles, corner: Corner, id: PileId) -> Bool {
  claim result == has_line_of_sight(piles, corner, id)

  not is_across(corner, id) and piles[id].height() >= cover(piles, corner.side, id)
}

pub fn pile_at_elbow(corner: Corner) -> PileId { pile_at(corner.shelf, corner.side, 0) }

pub fn sighting(piles: Piles, corner: Corner, feature: Feature) -> Sighting {
  // She can count just what's visible, and what she makes out is true.
  claim (result is :exactly(_)) == is_visible(piles, corner, feature)
  claim not result.contradicts(Belief { count: actual(piles, feature) })
  claim if result is :lower_than(limit) { limit == tallest_in_front(piles, corner, feature.pile) }

  id = feature.pile
  if is_across(corner, id) { return :unseen }
  if not is_in_view(piles, corner, id) {
    return if feature.aspect is :height {
      :lower_than(cover(piles, corner.side, id))
    } else {
      :unseen
    }
  }

  is_showing = match feature.aspect {
    :height => true
    :bunch(side) => side == corner.side
    :limes => id == pile_at_elbow(corner) or piles[id].loose == 0
  }

  if is_showing { :exactly(actual(piles, feature)) } else { :unseen }
}

fn Sighting.contradicts(self, remembered: Belief) -> Bool {
  match self {
    :unseen => false
    :exactly(count) if remembered.is_guess => count > remembered.count
    :exactly(count) => count != remembered.count
    :lower_than(limit) => not remembered.is_guess and remembered.count >= limit
  }
}

// She guesses that a pile which has sunk out of sight is only just out of sight.
pub fn Belief.after(self, seen: Sighting) -> Belief {
  match seen {
    :exactly(count) => Belief { count }
    :lower_than(limit) if @count >= limit => Belief { count: limit - 1, is_guess: true }
    :lower_than(_) | :unseen => self
  }
}

// Whether a look from this corner shows that a feature isn't as she remembers it.
pub fn shows_change(piles: Piles, corner: Corner, feature: Feature, remembered: Belief) -> Bool {
  claim result == visibly_differs(piles, corner, feature, remembered)

  sighting(piles, corner, feature).contradicts(remembered)
}

// The rest says what's visible in the README's terms, by the piles' numbers and without the
// helpers above, so that a slip in one of those can't change both.

spec fn is_in_blind_corner(corner: Corner, id: PileId) -> Bool {
  match corner {
    :upper_left => id == 6 or id == 7
    :upper_right => id == 4 or id == 5
    :lower_left => id == 2 or id == 3
    :lower_right => id == 0 or id == 1
  }
}

// Whether `front` is on the same shelf as `id`, and nearer to her end of the stall.
spec fn is_in_front(corner: Corner, front: PileId, id: PileId) -> Bool {
  (front < 4) == (id < 4) and if corner.side is :left { front < id } else { front > id }
}

spec fn layers(pile: Pile) -> Int { pile.loose + pile.limes }

pub spec fn true_count(piles: Piles, feature: Feature) -> Int {
  pile = piles[feature.pile]
  match feature.aspect {
    :height => layers(pile)
    :bunch(:left) => pile.left
    :bunch(:right) => pile.right
    :limes => pile.limes
  }
}

pub spec fn has_line_of_sight(piles: Piles, corner: Corner, id: PileId) -> Bool {
  not is_in_blind_corner(corner, id) and every front in 0..8 {
    if is_in_front(corner, front, id) { layers(piles[front]) <= layers(piles[id]) }
  }
}

spec fn tallest_in_front(piles: Piles, corner: Corner, id: PileId) -> Int {
  range_list(0, 8)
      .map(front => if is_in_front(corner, front, id) { layers(piles[front]) } else { 0 })
      .max()
    else 0
}

pub spec fn is_visible(piles: Piles, corner: Corner, feature: Feature) -> Bool {
  at_elbow = match corner {
    :upper_left => 0
    :upper_right => 3
    :lower_left => 4
    :lower_right => 7
  }

  has_line_of_sight(piles, corner, feature.pile) and match feature.aspect {
    :height => true
    :bunch(side) => side == corner.side
    :limes => feature.pile == at_elbow or piles[feature.pile].loose == 0
  }
}

// Whether she can see that a feature isn't as she remembers it. Either she can count it, or it's
// the height of a pile that has sunk behind one which it used to show above. A guess is
// contradicted only by seeing the pile taller.
pub spec fn visibly_differs(
  piles: Piles,
  corner: Corner,
  feature: Feature,
  remembered: Belief,
) -> Bool {
  if remembered.is_guess {
    return is_visible(piles, corner, feature) and true_count(piles, feature) > remembered.count
  }

  if is_visible(piles, corner, feature) { return true_count(piles, feature) != remembered.count }
  would_show(piles, corner, feature, remembered.count)
}

// Whether this is a pile's height, and she would see the pile if it were that tall.
spec fn would_show(piles: Piles, corner: Corner, feature: Feature, height: Int) -> Bool {
  id = feature.pile
  feature.aspect is :height and not is_in_blind_corner(corner, id) and every front in 0..8 {
    if is_in_front(corner, front, id) { layers(piles[front]) <= height }
  }
}

// How she remembers a feature once she has looked. If she expected to see a pile and can't, she
// guesses that it's one layer too low to see, whatever its real height.
pub spec fn remembered_after_look(
  piles: Piles,
  corner: Corner,
  feature: Feature,
  remembered: Belief,
) -> Belief {
  if is_visible(piles, corner, feature) { return Belief { count: true_count(piles, feature) } }
  if not would_show(piles, corner, feature, remembered.count) { return remembered }
  Belief { count: tallest_in_front(piles, corner, feature.pile) - 1, is_guess: true }
}

// Whether two stalls look the same from a corner: she can count the same things on both, and the
// counts agree. They may differ in any other way.
pub spec fn look_alike(a: Piles, b: Piles, corner: Corner) -> Bool {
  every feature: Feature {
    is_visible(a, corner, feature) == is_visible(b, corner, feature)
      and if is_visible(a, corner, feature) { true_count(a, feature) == true_count(b, feature) }
  }
}
