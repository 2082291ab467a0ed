// The game's colors, and ways to put them on a frame. Every cell gets a background, so that bananas
// show on a light terminal too.
import extra/tui { Color, Frame, Style }

pub const screen_columns = 80
pub const screen_rows = 24

pub const night = Color.numbered(233)
pub const lit = Color.numbered(236)
pub const alarm = Color.numbered(88)
pub const chalk = Color.numbered(230)
pub const faint = Color.numbered(245)
pub const yellow = Color.numbered(220)
pub const ochre = Color.numbered(136)
pub const green = Color.numbered(76)
pub const red = Color.numbered(203)
pub const awning_red = Color.numbered(160)
pub const wood = Color.numbered(94)
pub const fur = Color.numbered(215)

pub fn ink(color: Color, background: Color = night, bold: Bool = false) -> Style {
  Style { color, background, bold }
}

pub fn fill(edit frame: Frame, left: Int, top: Int, width: Size, height: Size, color: Color) {
  blanks = " ".repeat(width)
  for row in top..top + height { frame.put(left, row, blanks, ink(chalk, color)) }
}

pub fn centered(edit frame: Frame, middle: Int, row: Int, text: Str, style: Style) {
  frame.put(middle - text.char_count() / 2, row, text, style)
}

// Writes pieces of text one after another.
pub fn line(edit frame: Frame, left: Int, row: Int, pieces: [(Text, Style)]) {
  var column = left
  for (text, style) in pieces {
    frame.put(column, row, text, style)
    column += text.char_count()
  }
}

// A frame of the size that the game is drawn at.
pub fn blank_screen() -> Frame {
  var frame = Frame.new((screen_columns, screen_rows))
  fill(edit frame, 0, 0, screen_columns, screen_rows, night)
  frame
}
