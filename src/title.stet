// The first screen, which says how to play.
import extra/tui { Frame }
import ./fruit { Portrait }
import ./paint { centered, chalk, faint, ink, night, wood, yellow }
import ./pile { Pile }
import ./seller { Impression }
import ./status

const introduction = [
  "You are a monkey. Whenever a customer distracts the fruit seller, you have a",
  "few seconds to rob her stall and make it look the way that she remembers it.",
]

const rules = [
  "She looks from one corner. She can't see the corner across from her, or behind",
  "a taller pile. Whatever she would notice from there is shown in red.",
  "Each difference that she notices is a doubt, and draws her to that corner.",
  "Five doubts, or one sight of you, and she takes back half of your stash.",
]

data Lesson { pile: Pile, lines: [Str; 3] }

const lessons = [
  Lesson {
    pile: Pile { left: 3, right: 0, loose: 2 },
    lines: ["A and D pluck a bunch.", "W turns it round, to", "hide the gap from her."],
  },
  Lesson {
    pile: Pile { left: 3, right: 3, loose: 1 },
    lines: ["S scoops from below,", "and the pile sinks.", "R puts a banana back."],
  },
  Lesson {
    pile: Pile { left: 3, right: 3, loose: 1, limes: 2 },
    lines: ["E props it with a lime.", "Limes show at her elbow,", "or with no banana on top."],
  },
]

pub fn draw(edit frame: Frame) {
  centered(edit frame, 40, 1, "N O T H I N G   M I S S I N G   H E R E", ink(yellow, bold: true))
  for row, text in introduction { frame.put(1, 3 + row, text, ink(chalk)) }
  for at, lesson in lessons {
    middle = 14 + 26 * at
    remembered = Impression { height: 3, left: 3, right: 3, limes: 0 }
    Portrait { pile: lesson.pile, remembered, scale: :large, background: night }.draw(
      edit frame,
      middle,
      11,
    )
    centered(edit frame, middle, 11, "▀".repeat(15), ink(wood))
    for row, text in lesson.lines { centered(edit frame, middle, 12 + row, text, ink(chalk)) }
  }

  for row, text in rules { frame.put(1, 16 + row, text, ink(faint)) }
  frame.put(
    1,
    21,
    "↓ drops you onto the stall. Space dives under the awning, from anywhere.",
    ink(yellow),
  )
  status.draw_keys(edit frame, 23, [("Enter", "open the market"), ("Esc", "quit")])
}
