// The first screen, which says how to play.
import extra/tui { Color, Frame }
import unicode/wrapping
import ./fruit { Portrait }
import ./memory { Impression }
import ./paint { centered, chalk, faint, green, ink, night, screen_columns, wood, yellow }
import ./pile { Pile }
import ./records { Records }
import ./seller { Wariness }
import ./week { Week, Weekday }
import ./widgets { draw_keys }
import ./words

const introduction: List<Text> = [
  "You are a monkey. Whenever a customer distracts the fruit seller, you have a",
  "few seconds to rob her stall and make it look the way that she remembers it.",
]

const rules: List<Text> = [
  "She looks from one corner. She can't see the corner across from her, or behind",
  "a taller pile. Fruit that she would notice is red, but you don't turn red.",
  "Each difference that she notices is a doubt, and draws her to that corner.",
]

const single_day_rule = "{capitalized(Wariness {}.patience)} doubts, or one sight of you, and she "
  + "takes back half of your stash."

const wariness_rules = wrapped(
  "Yesterday's doubts draw her too. {capitalized(Weekday.monday.patience)} doubts "
    + "({later_limits()}), or one sight of you, and she takes back half of that day's stash."
)

const supper_rules = wrapped(
  "Each haul goes into the larder. The troop eats {suppers()}, and the rest keeps. "
    + "{capitalized(Weekday.all.size)} full suppers win the week, and one short supper loses it."
)

const invitation =
  "Run with --week to feed a troop for {words.number(Weekday.all.size)} days, and win or lose."

const first_keys = "↓ drops you onto the stall. Space dives under the awning, from anywhere."

data Lesson { pile: Pile, lines: [Str; 3] }

const lessons = [
  Lesson {
    pile: Pile { left: 3, right: 0, loose: 2 },
    lines: ["A and D pluck a bunch.", "W turns it round, to", "hide the gap from her."],
  },
  Lesson {
    pile: Pile { left: 3, right: 3, loose: 1 },
    lines: ["S scoops from below,", "and the pile sinks.", "R puts a banana back."],
  },
  Lesson {
    pile: Pile { left: 3, right: 3, loose: 1, limes: 2 },
    lines: ["E props it with a lime.", "Limes show at her elbow,", "or with no banana on top."],
  },
]

// The row where each part starts. `floor` is the one that the lessons' piles stand on. A week has
// more to say, so its rows are closer together.
table Rows   | logo: Int | introduction: Int | floor: Int | rules: Int | keys: Int | footer: Int {
  single_day | 1         | 3                 | 11         | 16         | 21        | 22
  week       | 0         | 1                 | 8          | 12         | 17        | 19
}

pub fn draw(edit frame: Frame, in_week: Week?, records: Records) {
  if in_week is some(week) {
    draw_instructions(edit frame, :week, wariness_rules)
    draw_week(edit frame, Rows.week.footer, week, records)
  } else {
    draw_instructions(edit frame, :single_day, [single_day_rule])
    frame.put(1, Rows.single_day.footer, invitation, ink(green))
  }
}

fn draw_instructions(edit frame: Frame, rows: Rows, catch_rules: [Text]) {
  logo = "N O T H I N G   M I S S I N G   H E R E"
  centered(edit frame, 40, rows.logo, logo, ink(yellow, bold: true))
  draw_lines(edit frame, rows.introduction, introduction, chalk)
  draw_lessons(edit frame, rows.floor)
  draw_lines(edit frame, rows.rules, rules, faint)
  draw_lines(edit frame, rows.rules + rules.size, catch_rules, faint)
  frame.put(1, rows.keys, first_keys, ink(yellow))
  draw_keys(edit frame, 23, [("Enter", "open the market"), ("Esc", "quit")])
}

fn draw_week(edit frame: Frame, top: Int, week: Week, records: Records) {
  frame.put(1, top, heading(week), ink(green, bold: true))
  draw_lines(edit frame, top + 1, supper_rules, chalk)
  frame.put(1, top + 1 + supper_rules.size, words.best_week(records, week.pace), ink(green))
}

// Only a saved week has finished days before the title screen.
fn heading(week: Week) -> Text {
  if week.days.is_empty() {
    return "Week {week.seed}, Monday to Friday, at the {week.pace.title} pace."
  }

  weekday = week.coming_weekday()
  "Week {week.seed} resumes on {weekday.title}, with its own number and {week.pace.title} pace."
}

fn draw_lines(edit frame: Frame, top: Int, lines: [Text], color: Color) {
  for row, text in lines { frame.put(1, top + row, text, ink(color)) }
}

fn draw_lessons(edit frame: Frame, floor: Int) {
  for at, lesson in lessons {
    middle = 14 + 26 * at
    remembered = Impression.of(Pile.full(3))
    Portrait { pile: lesson.pile, remembered, scale: :large, background: night }.draw(
      edit frame,
      middle,
      floor,
    )
    centered(edit frame, middle, floor, "▀".repeat(15), ink(wood))
    for row, text in lesson.lines {
      centered(edit frame, middle, floor + 1 + row, text, ink(chalk))
    }
  }
}

// Such as "15, 20 and then 25".
fn suppers() -> Text {
  amounts = Weekday.all.map(weekday => "{weekday.supper}")
  "{amounts[..amounts.size - 1].join(", ")} and then {amounts[amounts.size - 1]}"
}

// Each change in her patience after Monday, such as "four from Wednesday".
fn later_limits() -> Text {
  var limits = List<Text>()
  for at, weekday in Weekday.all {
    if at == 0 or weekday.patience == Weekday.all[at - 1].patience { continue }
    when = if at == Weekday.all.size - 1 { "on" } else { "from" }
    limits.push("{words.number(weekday.patience)} {when} {weekday.title}")
  }

  limits.join(", ")
}

// A number that begins a sentence.
fn capitalized(count: Int) -> Text {
  word = words.number(count)
  word[..1].upper_ascii() + word[1..]
}

// The lines leave a column free at each edge of the screen.
fn wrapped(text: Str) -> List<Text> {
  wrapping.at_spaces(text, F64(screen_columns - 2), word => F64(word.char_count()))
}
