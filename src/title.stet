// The first screen, which says how to play.
import extra/tui { Color, Frame }
import ./fruit { Portrait }
import ./memory { Impression }
import ./paint { centered, chalk, faint, green, ink, night, wood, yellow }
import ./pile { Pile }
import ./records { Records }
import ./week { Week }
import ./widgets { draw_keys }
import ./words

const introduction = [
  "You are a monkey. Whenever a customer distracts the fruit seller, you have a",
  "few seconds to rob her stall and make it look the way that she remembers it.",
]

const rules = [
  "She looks from one corner. She can't see the corner across from her, or behind",
  "a taller pile. Fruit that she would notice is red, but you don't turn red.",
  "Each difference that she notices is a doubt, and draws her to that corner.",
]

const single_day_rule = "Five doubts, or one sight of you, and she takes back half of your stash."

const wariness_rules = [
  "Yesterday's doubts draw her too. Five doubts (four from Wednesday, three on",
  "Friday), or one sight of you, and she takes back half of that day's stash.",
]

const supper_rules = [
  "Each haul goes into the larder. The troop eats 15, 20, 25, 30 and then 35, and",
  "the rest keeps. Five full suppers win the week, and one short supper loses it.",
]

const first_keys = "↓ drops you onto the stall. Space dives under the awning, from anywhere."

data Lesson { pile: Pile, lines: [Str; 3] }

const lessons = [
  Lesson {
    pile: Pile { left: 3, right: 0, loose: 2 },
    lines: ["A and D pluck a bunch.", "W turns it round, to", "hide the gap from her."],
  },
  Lesson {
    pile: Pile { left: 3, right: 3, loose: 1 },
    lines: ["S scoops from below,", "and the pile sinks.", "R puts a banana back."],
  },
  Lesson {
    pile: Pile { left: 3, right: 3, loose: 1, limes: 2 },
    lines: ["E props it with a lime.", "Limes show at her elbow,", "or with no banana on top."],
  },
]

pub fn draw(edit frame: Frame, week: Week?, records: Records) {
  if week is some(chosen) {
    draw_opening(edit frame, name_row: 0, introduction_row: 1, floor: 8)
    draw_lines(edit frame, 12, rules, faint)
    draw_lines(edit frame, 15, wariness_rules, faint)
    frame.put(1, 17, first_keys, ink(yellow))
    frame.put(1, 19, heading(chosen), ink(green, bold: true))
    draw_lines(edit frame, 20, supper_rules, chalk)
    frame.put(1, 22, words.best_week(records, chosen.pace), ink(green))
  } else {
    draw_opening(edit frame, name_row: 1, introduction_row: 3, floor: 11)
    draw_lines(edit frame, 16, rules, faint)
    frame.put(1, 19, single_day_rule, ink(faint))
    frame.put(1, 21, first_keys, ink(yellow))
    frame.put(1, 22, "Run with --week to feed a troop for five days, and win or lose.", ink(green))
  }

  draw_keys(edit frame, 23, [("Enter", "open the market"), ("Esc", "quit")])
}

// Only a saved week has finished days before the title screen.
fn heading(week: Week) -> Text {
  if week.days.is_empty() {
    return "Week {week.seed}, Monday to Friday, at the {week.pace.title} pace."
  }

  weekday = week.coming_weekday()
  "Week {week.seed} resumes on {weekday.title}, with its own number and {week.pace.title} pace."
}

fn draw_lines(edit frame: Frame, top: Int, lines: [Str], color: Color) {
  for row, text in lines { frame.put(1, top + row, text, ink(color)) }
}

// The game's name, the introduction and the three lessons.
fn draw_opening(edit frame: Frame, name_row: Int, introduction_row: Int, floor: Int) {
  centered(
    edit frame,
    40,
    name_row,
    "N O T H I N G   M I S S I N G   H E R E",
    ink(yellow, bold: true),
  )
  draw_lines(edit frame, introduction_row, introduction, chalk)
  for at, lesson in lessons {
    middle = 14 + 26 * at
    remembered = Impression.of(Pile.full(3))
    Portrait { pile: lesson.pile, remembered, scale: :large, background: night }.draw(
      edit frame,
      middle,
      floor,
    )
    centered(edit frame, middle, floor, "▀".repeat(15), ink(wood))
    for row, text in lesson.lines {
      centered(edit frame, middle, floor + 1 + row, text, ink(chalk))
    }
  }
}
