// The end of the day: the haul, the stall before and after, and in a week the troop's supper.
import extra/tui { Frame }
import ./customers { Customer }
import ./day { Day, Snapshot }
import ./fruit { Portrait }
import ./layout { pile_count, piles_per_shelf }
import ./memory { Memory }
import ./paint { centered, chalk, faint, green, ink, night, red, wood, yellow }
import ./pile { bananas_on }
import ./sight { Aspect, Feature }
import ./week { Week }
import ./widgets { draw_keys, draw_pointer, draw_save_failure, draw_stripes }

const picture_width = 36
const before_left = 2
const after_left = 42

// Where the words start, beside the large digits of the haul.
const words_left = before_left + 11

// These rows are a week's, and a single day leaves them blank.
const save_failure_row = 0
const meal_row = 4
const larder_row = 21

table rank(haul: Size) -> Str {
  0       => "Empty Paws"
  1..=9   => "Nibbler"
  10..=19 => "Light Fingers"
  20..=29 => "Window Dresser"
  30..=39 => "Master Forger"
  else    => "The Phantom of the Awning"
}

table large_digit(digit: Char) -> [Str; 3] {
  '0'  => ["▄▀▀▄", "█  █", "▀▄▄▀"]
  '1'  => [" ▄█ ", "  █ ", " ▄█▄"]
  '2'  => ["▄▀▀▄", " ▄▄▀", "█▄▄▄"]
  '3'  => ["▀▀▀▄", " ▀▀▄", "▄▄▄▀"]
  '4'  => ["█  █", "▀▄▄█", "   █"]
  '5'  => ["█▀▀▀", "▀▀▀▄", "▄▄▄▀"]
  '6'  => ["▄▀▀ ", "█▀▀▄", "▀▄▄▀"]
  '7'  => ["▀▀▀█", "  █ ", " █  "]
  '8'  => ["▄▀▀▄", "▄▀▀▄", "▀▄▄▀"]
  else => ["▄▀▀▄", "▀▄▄█", " ▄▄▀"]
}

// `number` is the day's. In a week, the day is the last that's finished.
pub fn draw(
  edit frame: Frame,
  today: Day,
  page: Size,
  number: u32,
  in_week: Week? = none,
  save_failure: Text? = none,
) {
  require page < today.album.size

  week = in_week else return draw_day(edit frame, today, page, "Day {number}", "next day")
  next = if week.is_over() { "the week's summary" } else { "next morning" }
  draw_day(edit frame, today, page, week.latest_weekday().title, next)
  draw_supper(edit frame, week)
  draw_save_failure(edit frame, save_failure_row, save_failure)
}

// `name` is what the day is called, and `next` is where N leads.
fn draw_day(edit frame: Frame, today: Day, page: Size, name: Str, next: Str) {
  draw_haul(edit frame, today, name)
  morning = Snapshot { piles: today.morning, believed: Memory.of(today.morning) }
  draw_picture(edit frame, before_left, "BEFORE", morning, none)

  is_last = page == today.album.size - 1
  culprit = if is_last and today.giveaway() is some(:difference(feature)) { feature } else { none }
  title = "AFTER customer {page + 1} of {Customer.all.size}"
  draw_picture(edit frame, after_left, title, today.album[page], culprit)

  stall = today.stall
  sums = "{bananas_on(stall.piles)} on the stall + {stall.sold} sold + {stall.stash} in the stash"
  centered(edit frame, 40, 22, "{sums} = {stall.total}. Nothing missing here.", ink(faint))
  draw_keys(edit frame, 23, [("← →", "through the day"), ("N", next), ("Esc", "quit")])
}

fn draw_haul(edit frame: Frame, today: Day, name: Str) {
  haul = today.stall.stash
  var column = before_left
  for digit in "{haul}".chars {
    for row, text in large_digit(digit) { frame.put(column, 1 + row, text, ink(yellow)) }
    column += 5
  }

  frame.put(
    words_left,
    1,
    "{name}'s haul: {haul.with_noun("banana", "bananas")}",
    ink(yellow, bold: true),
  )
  frame.put(words_left, 2, "Your title: {rank(haul)}", ink(chalk))
  frame.put(words_left, 3, outcome(today), ink(if today.giveaway() is none { green } else { red }))
}

fn outcome(today: Day) -> Text {
  if today.phase is :watching(verdict) and verdict.giveaway is some(giveaway) {
    cause = match giveaway {
      :monkey(_) => "Caught in the open"
      :difference(_) => "Given away by the pile that's marked"
    }

    return if verdict.recovered == 0 {
      "{cause}."
    } else {
      "{cause}. She got {verdict.recovered} back."
    }
  }

  doubts = today.seller.doubts.size
  if doubts == 0 { return "She never suspected a thing." }
  "She goes home with {doubts.with_noun("nagging doubt", "nagging doubts")}, and no proof."
}

fn draw_supper(edit frame: Frame, week: Week) {
  weekday = week.latest_weekday()
  entry = week.days[Int(weekday)]
  ending = if week.is_lost() {
    " The week is lost."
  } else if week.is_over() {
    " The week is won!"
  } else {
    ""
  }

  meal = "The troop eats {entry.eaten} of the {weekday.supper} that it needs.{ending}"
  frame.put(words_left, meal_row, meal, ink(if week.is_lost() { red } else { green }))

  food = "{week.larder_on(weekday)} in the larder + {entry.outcome.haul} hauled"
  sum = "Supper: {food} - {entry.eaten} eaten = {entry.left} left."
  centered(edit frame, 40, larder_row, sum, ink(chalk, bold: true))
}

fn draw_picture(edit frame: Frame, left: Int, title: Str, snapshot: Snapshot, culprit: Feature?) {
  middle = left + picture_width / 2
  centered(edit frame, middle, 5, title, ink(chalk, bold: true))
  draw_stripes(edit frame, left, 6, "▀▀▀▀")
  for id in 0..pile_count {
    floor = 12 + id / piles_per_shelf * 6
    column = left + 4 + id % piles_per_shelf * 9
    marked: List<Aspect> = if culprit is some(feature) and feature.pile == id {
      [feature.aspect]
    } else {
      []
    }

    portrait = Portrait {
      pile: snapshot.piles[id],
      remembered: snapshot.believed.piles[id],
      scale: :small,
      background: night,
      marked,
    }

    portrait.draw(edit frame, column, floor)
    if portrait.marked.is_empty() {
      centered(edit frame, column, floor, "▀".repeat(9), ink(wood))
    } else {
      draw_pointer(edit frame, column, floor)
    }
  }

  bananas = bananas_on(snapshot.piles).with_noun("banana", "bananas")
  limes = snapshot.piles.sum(pile => Int(pile.limes)).with_noun("lime", "limes")
  centered(
    edit frame,
    middle,
    19,
    "She believes in {snapshot.believed.bananas()} bananas.",
    ink(chalk),
  )
  centered(edit frame, middle, 20, "Really: {bananas} and {limes}.", ink(yellow))
}
