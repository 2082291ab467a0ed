// Draws the stall, with the awning above it and the seller and the monkey at it.
import extra/tui { Color, Frame }
import ./day { Day, Finding }
import ./fruit { Portrait, top_row }
import ./layout { Corner, PileId, Shelf, Side, pile_count }
import ./memory { Memory }
import ./monkey { Spot, crate, scales }
import ./paint {
  alarm, centered, chalk, faint, fill, fur, green, ink, lit, night, red, wood, yellow,
}
import ./sight { Feature, is_in_view, shows_change, visibly_differs }
import ./stall { Stall }
import ./widgets { draw_pointer, draw_stripes }
import ./words

const scarf = Color.numbered(170)
const skin = Color.numbered(223)
const dress = Color.numbered(68)

const stall_left = 8
const stall_width = 63
const pile_width = 13
const scales_width = 7
const middles = [14, 28, 39, 50, 64]

// The rows above a shelf's plank: the tallest pile, and the monkey on top of it.
const headroom = 7

// She starts to turn round when this much time is left.
pub const warning_time = 2s

fn floor_of(shelf: Shelf) -> Int {
  if shelf is :upper { 10 } else { 18 }
}

pub fn draw(edit frame: Frame, today: Day) {
  draw_awning(edit frame)
  for shelf in Shelf.all {
    frame.put(stall_left, floor_of(shelf), " ".repeat(stall_width), ink(chalk, wood))
  }

  draw_light(edit frame, today)
  draw_scales_and_crate(edit frame, today.stall)
  marks = marked(today)
  for id in 0..pile_count {
    draw_pile(edit frame, today, id, marks.filter(feature => feature.pile == id))
  }

  for corner in Corner.all { draw_odds(edit frame, today, corner) }
  draw_seller(edit frame, today)
  draw_monkey(edit frame, today)
  if today.giveaway() is some(giveaway) { point_at(edit frame, giveaway) }
}

// The fruit that's drawn on red: what she would notice if she turned round now, or what she did
// notice, or the one difference that gave the monkey away.
fn marked(today: Day) -> List<Feature> {
  claim if today.giveaway() is some(:difference(feature)) { result == [feature] }
  claim if today.giveaway() is some(:monkey(_)) { result.is_empty() }
  claim if today.phase is :watching(verdict) and verdict.giveaway is none {
    result == verdict.noticed
  }

  claim if today.phase is :distracted(_) {
    every feature: Feature {
      remembered = today.seller.memory.belief(feature)
      result.has(feature)
        == visibly_differs(today.stall.piles, today.seller.corner, feature, remembered)
    }
  }

  :watching(verdict) = today.phase else return today.seller.differences(today.stall.piles)
  match verdict.giveaway {
    some(:difference(feature)) => [feature]
    some(:monkey(_)) => []
    none => verdict.noticed
  }
}

fn point_at(edit frame: Frame, giveaway: Finding) {
  spot = match giveaway {
    :monkey(spot) => spot
    :difference(feature) => Spot.of(feature.pile)
  }

  draw_pointer(edit frame, middles[spot.column], floor_of(spot.shelf))
}

fn draw_awning(edit frame: Frame) {
  draw_stripes(edit frame, stall_left, 1, "███████")
  draw_stripes(edit frame, stall_left, 2, "▝▀▀▀▀▀▘")
}

fn draw_scales_and_crate(edit frame: Frame, stall: Stall) {
  middle = middles[scales.column]
  for row, text in ["╭──┬──╮", "▀▀ │ ▀▀", " ▄███▄ "] {
    centered(edit frame, middle, floor_of(scales.shelf) - 3 + row, text, ink(faint, lit))
  }

  floor = floor_of(crate.shelf)
  for row in 1..=3 {
    centered(edit frame, middle, floor - row, "▐     ▌", ink(wood, lit))
  }

  for lime in 0..stall.limes_in_crate {
    frame.put(middle - 2 + lime % 3 * 2, floor - 1 - lime / 3, "●", ink(green, lit))
  }

  centered(edit frame, middle, floor, "limes", ink(chalk, wood))
}

// The memory that the stall is being held against: hers now, or as it was when she turned round.
fn expectation(today: Day) -> Memory {
  match today.phase {
    :distracted(_) => today.seller.memory
    :watching(verdict) => verdict.expected
  }
}

// What she can see from her corner is lit, and the rest is in shadow.
fn backdrop(today: Day, spot: Spot) -> Color {
  if spot.is_exposed(today.stall.piles, today.seller.corner) { lit } else { night }
}

fn draw_light(edit frame: Frame, today: Day) {
  for shelf in Shelf.all {
    for column, middle in middles {
      spot = Spot { shelf, column }
      width = if spot.pile() is none { scales_width } else { pile_width }
      top = floor_of(shelf) - headroom
      fill(edit frame, middle - width / 2, top, width, headroom, backdrop(today, spot))
    }
  }
}

fn draw_pile(edit frame: Frame, today: Day, id: PileId, marks: [Feature]) {
  spot = Spot.of(id)
  middle = middles[spot.column]
  floor = floor_of(spot.shelf)
  is_seen = is_in_view(today.stall.piles, today.seller.corner, id)
  portrait = Portrait {
    pile: today.stall.piles[id],
    remembered: expectation(today).piles[id],
    scale: :large,
    background: backdrop(today, spot),
    lit_sides: if is_seen { [today.seller.corner.side] } else { [] },
    marked: marks.map(feature => feature.aspect),
  }

  portrait.draw(edit frame, middle, floor)
  changes = marks.map(feature => words.change_in(feature, today.stall.piles, expectation(today)))
  if not changes.is_empty() {
    labels = changes.first_items(2).map(change => Text(words.label(change))).join(",")
    centered(edit frame, middle, floor, " {labels}! ", ink(chalk, alarm, bold: true))
  } else if not is_seen {
    label = if has_sunk_unnoticed(today, id) { "sunk, unseen" } else { "out of sight" }
    centered(edit frame, middle, floor, label, ink(chalk, wood))
  }
}

// A pile can be unmarked and yet have been noticed, since a giveaway is the only thing marked.
fn has_sunk_unnoticed(today: Day, id: PileId) -> Bool {
  piles = today.stall.piles
  height = Feature { pile: id, aspect: :height }
  remembered = expectation(today).belief(height)
  piles[id].height() < remembered.count
    and not shows_change(piles, today.seller.corner, height, remembered)
}

// The chance that she'll go to this corner next.
fn draw_odds(edit frame: Frame, today: Day, corner: Corner) {
  lots = today.seller.lots()
  percent = (100 * lots.count(lot => lot == corner) + lots.size / 2) / lots.size
  is_suspicious = today.seller.suspicion(corner) > 0
  text = "{if is_suspicious { "? " } else { "" }}{percent}%"
  style = ink(if is_suspicious { red } else { faint })
  centered(edit frame, middle_of(corner), floor_of(corner.shelf), text, style)
}

type Pose = chatting | turning | looking | shouting

fn pose(today: Day) -> Pose {
  match today.phase {
    :distracted(raid) => if raid.time_left > warning_time { :chatting } else { :turning }
    :watching(verdict) => if verdict.giveaway is none { :looking } else { :shouting }
  }
}

// Her face, and the column where it starts. The rest of her head is scarf.
table face(pose: Pose, end: Side) -> (Str, Int) {
  :chatting | :left  => ("-", -2)
  :chatting | :right => ("-", 2)
  :turning  | :left  => ("o_o", -2)
  :turning  | :right => ("o_o", 0)
  :looking  | :left  => ("ò_ó>", -1)
  :looking  | :right => ("<ò_ó", -2)
  :shouting | _      => (" Ò0Ó ", -2)
}

fn middle_of(corner: Corner) -> Int {
  if corner.side is :left { 3 } else { 75 }
}

fn draw_seller(edit frame: Frame, today: Day) {
  corner = today.seller.corner
  middle = middle_of(corner)
  top = floor_of(corner.shelf) - headroom
  now = pose(today)
  if today.phase is :distracted(raid) and now is :chatting {
    is_mouth_open = raid.time_left.ms() / 300 % 2 == 0
    centered(edit frame, middle, top, if is_mouth_open { "('o')" } else { "('-')" }, ink(chalk))
    centered(edit frame, middle, top + 1, if is_mouth_open { "blah" } else { "" }, ink(faint))
  } else if now is :turning | :shouting {
    centered(edit frame, middle, top + 1, if now is :turning { "hm?" } else { "THIEF!" }, ink(red))
  }

  for row, text in ["▗▄▄▄▖", "█████"] {
    centered(edit frame, middle, top + 2 + row, text, ink(scarf))
  }

  (features, offset) = face(now, corner.side)
  frame.put(
    middle + offset,
    top + 3,
    features,
    ink(night, if now is :shouting { red } else { skin }),
  )
  for row, text in ["▗▟███▙▖", "▘▐███▌▝", " ▟███▙ "] {
    centered(edit frame, middle, top + 4 + row, text, ink(dress))
  }
}

fn draw_monkey(edit frame: Frame, today: Day) {
  spot = today.monkey else {
    draw_head(edit frame, middles[scales.column], 2, "o.o", night)
    return
  }

  floor = floor_of(spot.shelf)
  row = (if spot.pile() is some(id) { top_row(today.stall.piles[id], floor) } else { floor - 3 })
    - 2
  middle = middles[spot.column]
  background = if today.giveaway() is some(:monkey(_)) { alarm } else { backdrop(today, spot) }
  eyes = match pose(today) {
    :chatting => "^.^"
    :turning | :shouting => "O.O"
    :looking => "-.-"
  }

  draw_head(edit frame, middle, row, eyes, background)
  centered(edit frame, middle, row + 1, "▞█▚", ink(fur, background))
  for paw, offset in [-2, 2, -3, 3] {
    (text, color) = held(today.stall, paw)
    frame.put(middle + offset, row + 1, text, ink(color, background, bold: true))
  }
}

fn draw_head(edit frame: Frame, middle: Int, row: Int, eyes: Str, background: Color) {
  centered(edit frame, middle, row, "@   @", ink(fur, background, bold: true))
  centered(edit frame, middle, row, eyes, ink(night, fur, bold: true))
}

// What's in one of the monkey's paws.
pub fn held(stall: Stall, paw: Int) -> (Text, Color) {
  if paw < stall.in_hand { return (")", yellow) }
  if paw < stall.in_hand + stall.limes_in_hand { ("●", green) } else { ("·", faint) }
}
