fn morning() -> Stall { Stall.new([Pile.full(3); 8]) }

test "a banana goes from the stall to the hand to the stash" {
  var stall = morning()
  stall.steal(2, :bunch(:left))
  stall.steal(2, :heap)
  expect stall.piles[2] == Pile { left: 2, right: 3, loose: 2 } and stall.in_hand == 2
  stall.stash_bananas()
  expect (stall.in_hand, stall.stash, stall.total) == (0, 2, 72)
}

test "bananas and limes share four paws" {
  var stall = morning()
  stall.fetch_lime()
  for _ in 0..3 { stall.steal(0, :heap) }
  expect stall.steal(0, :heap) fails :nothing_there
  expect stall.steal(1, :heap) fails :paws_full
  expect stall.fetch_lime() fails :paws_full
}

test "a lime props a hollow pile up to its old height, and a banana can take its place" {
  var stall = morning()
  expect stall.prop(0) fails :no_lime
  stall.fetch_lime()
  expect stall.prop(0) fails :no_room
  stall.steal(0, :heap)
  stall.prop(0)
  expect stall.piles[0] == Pile { left: 3, right: 3, loose: 2, limes: 1 }
  stall.replace_lime(0)
  stall.return_lime()
  expect stall == morning()
}

test "the seller recovers what's in hand and the smaller half of the stash" {
  var stall = morning()
  for _ in 0..3 { stall.steal(0, :heap) }
  stall.stash_bananas()
  stall.steal(1, :heap)
  expect stall.confiscate() == 2
  expect (stall.in_hand, stall.stash, stall.sold) == (0, 2, 2)
}

type Move =
  | steal(PileId, Part)
  | put_back(PileId, Part)
  | turn(PileId)
  | fetch_lime
  | return_lime
  | prop(PileId)
  | pull_lime(PileId)
  | replace_lime(PileId)
  | stash

fn Stall.make(edit self, move: Move) {
  match move {
    :steal(id, part) => @steal(id, part)
    :put_back(id, part) => @put_back(id, part)
    :turn(id) => @turn_bunch(id)
    :fetch_lime => @fetch_lime()
    :return_lime => @return_lime()
    :prop(id) => @prop(id)
    :pull_lime(id) => @pull_lime(id)
    :replace_lime(id) => @replace_lime(id)
    :stash => @stash_bananas()
  }
}

test "no move makes or loses fruit, and a refused one changes nothing" (moves: List<Move>) {
  var stall = morning()
  for move in moves {
    before = stall
    stall.make(move) catch _ { expect stall == before }
    on_stall = stall.piles.sum(pile => pile.left + pile.right + pile.loose)
    expect on_stall + stall.in_hand + stall.stash == 72
    expect stall.piles.sum(pile => pile.limes) + stall.limes_in_hand + stall.limes_in_crate == 9
  }
}
