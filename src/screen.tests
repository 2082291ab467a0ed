// Helpers that read what has been drawn.
import extra/tui { Frame, Style }
import ./paint

// The whole numbers in a line, in order.
pub fn numbers_in(line: Str) -> List<Int> {
  line.words().filter_map(word => word.trim_suffix(".").to_int())
}

// The text that's drawn on red in each row.
pub fn text_on_red(frame: Frame) -> List<Text> {
  frame.runs().map(runs => {
    runs.filter(run => run.style.background == paint.alarm).map(run => run.text).join("")
  })
}

pub fn cells_on_red(frame: Frame) -> List<(Int, Int)> {
  cells_where(frame, style => style.background == paint.alarm)
}

// The column and row of each cell that has such a style.
pub fn cells_where(frame: Frame, is_wanted: fn(Style) -> Bool) -> List<(Int, Int)> {
  var cells = List<(Int, Int)>()
  for row, runs in frame.runs() {
    var column = 0
    for run in runs {
      for _ in run.text.chars {
        if is_wanted(run.style) { cells.push((column, row)) }
        column += 1
      }
    }
  }

  cells
}

// The column in the middle of each pointer at a giveaway, and its row.
pub fn pointers(frame: Frame) -> List<(Int, Int)> {
  var found = List<(Int, Int)>()
  for row, line in frame.text().lines() {
    chars = line.char_list()
    for column in 2..chars.size - 2 {
      if chars[column - 2..column + 3] == "THIS!".char_list() { found.push((column, row)) }
    }
  }

  found
}
