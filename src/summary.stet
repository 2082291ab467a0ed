// The end of a week: won or lost, and how each day went.
import extra/tui { Frame, Style }
import ./paint { centered, chalk, faint, green, ink, red, yellow }
import ./records { Records }
import ./week { Catch, Week, Weekday }
import ./widgets { draw_keys, draw_save_failure }
import ./words

const columns = [12, 25, 33, 46]
const save_failure_row = 0

table catch_in_words(caught: Catch?) -> Str {
  none           => "Got away"
  some(:seen)    => "Caught in the open"
  some(:doubted) => "Caught by her doubts"
}

pub fn draw(edit frame: Frame, week: Week, records: Records, save_failure: Text?) {
  draw_save_failure(edit frame, save_failure_row, save_failure)
  (verdict, color) = if week.is_lost() {
    ("lost. The troop goes hungry.", red)
  } else {
    ("won! The troop is fed.", green)
  }

  centered(edit frame, 40, 3, "Week {week.seed} is {verdict}", ink(color, bold: true))
  centered(edit frame, 40, 5, words.score(week), ink(yellow, bold: true))
  draw_row(edit frame, 8, ["", "Haul", "Eaten", ""], ink(faint))
  for at, weekday in Weekday.all {
    if week.days.get(at) is some(entry) {
      haul = "{entry.outcome.haul}".pad_start(4)
      eaten = "{entry.eaten} of {weekday.supper}".pad_start(8)
      cells = [weekday.title, haul[..], eaten[..], catch_in_words(entry.outcome.caught)]
      draw_row(
        edit frame,
        10 + at,
        cells,
        ink(if entry.eaten < weekday.supper { red } else { chalk }),
      )
    } else {
      draw_row(edit frame, 10 + at, [weekday.title, "", "", "Not played"], ink(faint))
    }
  }

  centered(edit frame, 40, 18, words.best_week(records, week.pace), ink(chalk))
  draw_keys(edit frame, 23, [("N", "next week"), ("Esc", "quit")])
}

fn draw_row(edit frame: Frame, row: Int, cells: [Str; 4], style: Style) {
  for at, cell in cells { frame.put(columns[at], row, cell, style) }
}
