import ./pile { count_bananas }
import ./reckless { days, states_of_day }
import ./screen { cells_on_red, cells_where, pointers }

fn drawn(today: Day) -> Frame {
  var frame = paint.blank_screen()
  draw(edit frame, today)
  frame
}

// Where things belong on the screen, written out so as not to rely on the code that draws them.
const pile_columns = [14, 28, 50, 64]
const spot_columns = [14, 28, 39, 50, 64]

fn pile_under(column: Int, row: Int) -> Int? {
  slot = try pile_columns.find_where(middle => (column - middle).abs() <= 6)
  if row <= 10 { slot } else { 4 + slot }
}

fn piles_on_red(frame: Frame) -> Set<Int> {
  var piles = Set<Int>()
  for (column, row) in cells_on_red(frame) {
    piles.add(pile_under(column, row) else panic("the red at {column}, {row} is on no pile"))
  }

  piles
}

fn piles_of(features: [Feature]) -> Set<Int> { Set.of(features.map(feature => Int(feature.pile))) }

test "just the piles that she would notice, or has noticed, are red" {
  for today in states_of_day(each(0..days)) {
    if today.giveaway() is not none { continue }
    features = match today.phase {
      :distracted(_) => today.seller.differences(today.stall.piles)
      :watching(verdict) => verdict.noticed
    }

    frame = drawn(today)
    expect piles_on_red(frame) == piles_of(features) and pointers(frame) == []
  }
}

test "one pointer is under whatever gave the monkey away" {
  for seed in 0..4 * days {
    today = reckless.end_of_day(seed)
    frame = drawn(today)
    match today.giveaway() {
      some(:difference(feature)) => {
        row = if feature.pile < 4 { 10 } else { 18 }
        expect pointers(frame) == [(pile_columns[feature.pile % 4], row)]
        expect piles_on_red(frame) == piles_of([feature])
      }
      some(:monkey(spot)) => {
        middle = spot_columns[spot.column]
        expect pointers(frame) == [(middle, if spot.shelf is :upper { 10 } else { 18 })]
        red_cells = cells_on_red(frame)
        expect not red_cells.is_empty() and red_cells.all(cell => (cell.0 - middle).abs() <= 3)
      }
      none => expect pointers(frame) == []
    }
  }
}

test "every banana that's on the stall or in a paw is drawn, and no other" {
  for today in states_of_day(each(0..days)) {
    rows = drawn(today).text().lines().map(row => Text(row))
    picture = rows.join("\n")
    on_stall = picture.count("▗▛") + picture.count("▜▖") + picture.count("▀▆▄▄▄▄▄▆▀")
    expect on_stall == count_bananas(today.stall.piles)

    // A customer's face has a bracket too.
    in_paws = picture.count(")") - picture.count("')")
    expect in_paws == today.stall.in_hand
  }
}

test "the odds beside each corner are its share of the lots" {
  for today in states_of_day(each(0..days)) {
    if today.phase is :distracted(_) { continue }
    lines = drawn(today).text().lines().map(line => Text(line))
    shown = "{lines[10]} {lines[18]}".words().filter_map(word => word.strip_suffix("%")?.to_int())
    expect shown.size == 4

    doubts = today.seller.doubts
    for corner, percent in shown {
      lots = 1 + 2 * doubts.count(feature => feature.pile / 2 == corner)
      expect percent
        == (100.0 * F64(lots) / F64(4 + 2 * doubts.size)).round().to_int_clamped(0, 100)
    }
  }
}

test "she's drawn at her corner, and the light shows what she can see from there" {
  for today in states_of_day(each(0..days)) {
    frame = drawn(today)
    corner = today.seller.corner
    is_left = corner.side is :left
    expect cells_where(frame, style => style.color == dress)
      .has((if is_left { 3 } else { 75 }, if corner.shelf is :upper { 8 } else { 16 }))

    lit_cells = cells_where(frame, style => style.background == lit)
    bright_cells = cells_where(frame, style => style.color == yellow)
    lines = frame.text().lines().map(line => line.pad_end(80).char_list())
    for id, pile in today.stall.piles {
      (middle, floor) = (pile_columns[id % 4], if id < 4 { 10 } else { 18 })
      is_seen = is_in_view(today.stall.piles, corner, id)
      expect lit_cells.has((middle - 6, floor - 7)) == is_seen

      stalk_row = floor - pile.height() - 2
      expect bright_cells.has((middle - 1, stalk_row)) == (is_seen and is_left and pile.left > 0)
      expect bright_cells.has((middle + 1, stalk_row))
        == (is_seen and not is_left and pile.right > 0)

      // A plank is bare just when its pile is in view and looks right.
      is_bare = lines[floor][middle - 3..middle + 3].all(char => char == ' ')
      if today.giveaway() is none {
        expect is_bare == (is_seen and not piles_of(marked(today)).has(id))
      }
    }
  }
}

fn is_monkey_lit(frame: Frame) -> Bool {
  not cells_where(frame, style => style.color == fur and style.background == lit).is_empty()
}

test "a monkey on the scales or the crate stands in the light, since she can see it there" {
  var today = Day.new(23)
  today.call_customer()
  for _ in 0..each(1, 2) { today.act(:step(:down)) }
  expect is_monkey_lit(drawn(today))
}

test "wherever the monkey stands, it's in the light just when staying there would give it away" {
  for today in states_of_day(each(0..days)) {
    spot = today.monkey else continue
    if today.phase is :watching(_) { continue }
    var later = copy today
    later.pass_time(1m)
    is_seen = later.giveaway() is some(:monkey(_))

    frame = drawn(today)
    top_of_spot = (spot_columns[spot.column] - 3, if spot.shelf is :upper { 3 } else { 11 })
    expect is_monkey_lit(frame) == is_seen
    expect cells_where(frame, style => style.background == lit).has(top_of_spot) == is_seen
  }
}

// The word for a difference, by whether there's less or more than she remembers.
table word_for(aspect: sight.Aspect, is_less: Bool) -> Str {
  :bunch(_) | true  => "gap"
  :bunch(_) | false => "extra"
  :height   | true  => "sunk"
  :height   | false => "tall"
  :limes    | _     => "lime"
}

// What belongs on the plank of a pile that has no pointer at it.
fn true_words(today: Day, id: PileId) -> Text {
  piles = today.stall.piles
  (memory, noticed) = match today.phase {
    :distracted(_) => (today.seller.memory, today.seller.differences(piles))
    :watching(verdict) => (verdict.expected, verdict.noticed)
  }

  here = noticed.filter(feature => feature.pile == id)
  if not here.is_empty() and today.giveaway() is none {
    names = here.first_items(2).map(feature => {
      Text(word_for(feature.aspect, sight.actual(piles, feature) < memory.recall(feature)))
    })

    return "{names.join(",")}!"
  }

  if is_in_view(piles, today.seller.corner, id) { return "" }
  has_sunk = piles[id].height() < memory.piles[id].height.count
  if has_sunk and here.is_empty() { "sunk, unseen" } else { "out of sight" }
}

test "the words on every plank are whole and true, however the day ends" {
  seed = each(0..4 * days)
  states = states_of_day(seed)
  for today in if seed < days { states[..] } else { states.last_items(1) } {
    lines = drawn(today).text().lines().map(line => line.pad_end(80).char_list())
    for id in 0..pile_count {
      middle = pile_columns[id % 4]
      plank = lines[if id < 4 { 10 } else { 18 }][middle - 6..=middle + 6]
      shown = plank.map(char => "{char}").join("")
      if not shown.contains("THIS!") { expect shown.trim() == true_words(today, id) }
    }
  }
}
