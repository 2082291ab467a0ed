// The things that several screens draw alike.
import extra/tui { Frame, Style }
import ./paint {
  alarm, awning_red, centered, chalk, fill, ink, line, lit, night, red, screen_columns, yellow,
}

// A row of keys, each with what it does.
pub fn draw_keys(edit frame: Frame, row: Int, keys: [(Str, Str)]) {
  fill(edit frame, 0, row, screen_columns, 1, lit)
  var pieces = List<(Text, Style)>()
  for (key, meaning) in keys {
    pieces.push((key, ink(yellow, lit, bold: true)))
    pieces.push((" {meaning}   ", ink(chalk, lit)))
  }

  line(edit frame, 1, row, pieces)
}

// Covers a whole row, if a save has failed.
pub fn draw_save_failure(edit frame: Frame, row: Int, failure: Text?) {
  reason = failure else return
  text = " The week wasn't saved: {reason}."
  frame.put(0, row, text.pad_end(screen_columns), ink(chalk, alarm, bold: true))
}

// Points up from a plank at what gave the monkey away.
pub fn draw_pointer(edit frame: Frame, middle: Int, row: Int) {
  centered(edit frame, middle, row, "▲ THIS! ▲", ink(night, red, bold: true))
}

// The awning's stripes are as wide as `pattern`.
pub fn draw_stripes(edit frame: Frame, left: Int, row: Int, pattern: Str) {
  for stripe in 0..9 {
    color = if stripe % 2 == 0 { awning_red } else { chalk }
    frame.put(left + stripe * pattern.char_count(), row, pattern, ink(color))
  }
}
