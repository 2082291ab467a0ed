// Draws a pile, with outlines of the bananas that the seller remembers and that aren't there.
import extra/tui { Color, Frame }
import ./layout { Side }
import ./memory { Impression }
import ./paint { alarm, centered, faint, green, ink, ochre, wood, yellow }
import ./pile { Pile, max_count }
import ./sight { Aspect }

// Piles are small in the evening, when two stalls have to fit side by side.
pub table Scale | finger_width: Size | banana: Str | lime: Str {
  large         | 2                  | "▀▆▄▄▄▄▄▆▀" | "▗▆█▆▖"
  small         | 1                  | "▀▆▄▄▄▆▀"   | "▄█▄"
}

// The top and the bottom of one banana in a bunch.
table finger(scale: Scale, side: Side, is_there: Bool) -> [Str; 2] {
  :large | :left  | true  => ["▗▛", "▝▙"]
  :large | :right | true  => ["▜▖", "▟▘"]
  :large | :left  | false => [" ╭", " ╰"]
  :large | :right | false => ["╮ ", "╯ "]
  :small | :left  | true  => ["▟", "▜"]
  :small | :right | true  => ["▙", "▛"]
  :small | :left  | false => ["╭", "╰"]
  :small | :right | false => ["╮", "╯"]
}

pub data Portrait {
  pile: Pile,
  remembered: Impression,
  scale: Scale,
  background: Color,
  // The sides of the bunch to draw brightly.
  lit_sides: List<Side> = [:left, :right],
  // What to draw on red.
  marked: List<Aspect> = [],
}

// The row of the top of a pile that stands on the row `floor`.
pub fn top_row(pile: Pile, floor: Int) -> Int { floor - pile.height() - 2 }

pub fn Portrait.draw(self, edit frame: Frame, middle: Int, floor: Int) {
  for layer in 0..@pile.height() {
    is_lime = layer < @pile.limes
    is_marked = @marked.has(:height) or (@marked.has(:limes) and (is_lime or @pile.limes == 0))
    background = if is_marked { alarm } else { @background }
    banana_color = if @lit_sides.is_empty() { ochre } else { yellow }
    (text, color) = if is_lime { (@scale.lime, green) } else { (@scale.banana, banana_color) }
    centered(edit frame, middle, floor - 1 - layer, text, ink(color, background))
  }

  top = top_row(@pile, floor)
  frame.put(middle, top, "█", ink(wood, @background))
  for side in Side.all { @draw_side(edit frame, side, middle, top) }
}

fn Portrait.draw_side(self, edit frame: Frame, side: Side, middle: Int, top: Int) {
  count = @pile.bananas_in(:bunch(side))
  remembered = if side is :left { @remembered.left } else { @remembered.right }

  // A heap that's gone altogether leaves nothing to mark but the bunch.
  is_marked = @marked.has(:bunch(side)) or (@pile.height() == 0 and not @marked.all(is_of_bunch))
  background = if is_marked { alarm } else { @background }
  width = @scale.finger_width
  for at in 0..max_count {
    column = if side is :left { middle - (at + 1) * width } else { middle + 1 + at * width }

    // Small bananas touch, so every other one is darker.
    is_bright = @lit_sides.has(side) and (@scale is :large or at % 2 == 0)
    color = if at >= count { faint } else if is_bright { yellow } else { ochre }
    for row, text in finger(@scale, side, at < count) {
      shown = if at < max(count, remembered) { Text(text) } else { " ".repeat(width) }
      frame.put(column, top + row, shown, ink(color, background))
    }
  }
}

fn is_of_bunch(aspect: Aspect) -> Bool { aspect is :bunch(_) }
