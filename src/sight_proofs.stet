// Lemmas about what she can see. A public one is proved for all arguments, whether or not anything
// calls it.
part of sight

// Nothing that the monkey does in her blind corner changes what she sees. No proof needs this. It
// stays as a rule of its own, since two_stalls.stet starts from stalls that already look alike.
pub proof fn blind_corner_is_safe(before: Piles, after: Piles, corner: Corner, feature: Feature) {
  require every id in 0..8 { is_in_blind_corner(corner, id) or before[id] == after[id] }

  claim sighting(before, corner, feature) == sighting(after, corner, feature)
}

// This checks the spec functions that the claims on `Seller.look` are stated in.
pub proof fn a_look_teaches_only_the_truth(
  piles: Piles,
  corner: Corner,
  feature: Feature,
  before: Belief,
) {
  spec after = remembered_after_look(piles, corner, feature, before)

  // She learns what's visible.
  claim if is_visible(piles, corner, feature) { after.count == true_count(piles, feature) }

  // Of what she doesn't notice, only a guess can change, and only downward.
  claim visibly_differs(piles, corner, feature, before)
    or after == before
    or (before.is_guess and after.count <= before.count)
}

// The rest is for the proofs in two_stalls.stet.

proof fn alike_in_view(a: Piles, b: Piles, corner: Corner, id: PileId) {
  require look_alike(a, b, corner)

  claim has_line_of_sight(a, corner, id) == has_line_of_sight(b, corner, id)
  claim if has_line_of_sight(a, corner, id) { layers(a[id]) == layers(b[id]) }

  spec height = Feature { pile: id, aspect: :height }
  prove is_visible(a, corner, height) == is_visible(b, corner, height)
}

// Whatever hides a pile is itself in view, or behind something taller that is.
proof fn alike_in_front(a: Piles, b: Piles, corner: Corner, id: PileId) {
  require look_alike(a, b, corner), not is_in_blind_corner(corner, id)

  claim tallest_in_front(a, corner, id) == tallest_in_front(b, corner, id)

  prove every front: PileId {
    has_line_of_sight(a, corner, front) == has_line_of_sight(b, corner, front)
      and if has_line_of_sight(a, corner, front) { layers(a[front]) == layers(b[front]) }
  } by {
    alike_in_view(a, b, corner, front)
  }
}

pub proof fn alike_to_her(
  a: Piles,
  b: Piles,
  corner: Corner,
  feature: Feature,
  remembered: Belief,
) {
  require look_alike(a, b, corner)

  claim visibly_differs(a, corner, feature, remembered)
    == visibly_differs(b, corner, feature, remembered)
  claim remembered_after_look(a, corner, feature, remembered)
    == remembered_after_look(b, corner, feature, remembered)

  if not is_in_blind_corner(corner, feature.pile) { alike_in_front(a, b, corner, feature.pile) }
}
