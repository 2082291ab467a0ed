// The lines around the stall: the count of bananas, the clock, the story so far and the keys.
import extra/tui { Frame }
import ./customers { Customer }
import ./day { Day, Raid, Verdict }
import ./monkey { Spot }
import ./paint { chalk, faint, fill, green, ink, line, lit, night, red, screen_columns, yellow }
import ./pile { bananas_on }
import ./scene { warning_time }
import ./stall { Refusal }
import ./widgets { draw_keys }
import ./words

// The clock's bar loses this many cells each second.
const cells_per_second = 6

// The keys take this row and the next.
pub const keys_row = 22

const warning_of_red = "She'll notice what's in red. Turn it, prop it or put something back."
const way_down = "↓ drops onto the stall."

pub const question = "Really quit? Y quits, and any other key plays on."

pub fn draw(edit frame: Frame, today: Day, refusal: Refusal?, finding: Size) {
  draw_counts(edit frame, today)
  match today.phase {
    :distracted(raid) => draw_raid(edit frame, today, raid, refusal)
    :watching(verdict) => draw_verdict(edit frame, today, verdict, finding)
  }

  draw_keys(edit frame, keys_row, [
    ("←↑↓→", "move"),
    ("A D", "pluck left, right"),
    ("S", "scoop under"),
    ("W", "turn the bunch"),
  ])
  draw_keys(edit frame, keys_row + 1, [
    ("Space", "dive and stash"),
    ("E", "fetch or prop a lime"),
    ("R", "put back"),
    ("Esc", "quit"),
  ])
}

// The question covers the keys, which only dismiss it.
pub fn draw_question(edit frame: Frame) {
  fill(edit frame, 0, keys_row, screen_columns, 2, lit)
  frame.put(0, keys_row + 1, " {question}".pad_end(screen_columns), ink(night, yellow, bold: true))
}

fn draw_counts(edit frame: Frame, today: Day) {
  stall = today.stall
  patience = today.seller.wariness.patience
  doubts = min(today.seller.doubts.size, patience)
  line(edit frame, 1, 0, [
    ("Stash {stall.stash}", ink(yellow, bold: true)),
    ("  In hand {stall.in_hand}", ink(yellow)),
    ("  Stall {bananas_on(stall.piles)}  Sold {stall.sold}", ink(faint)),
  ])
  line(edit frame, 48, 0, [
    ("Customer {today.customers_so_far()}/{Customer.all.size}".pad_end(16), ink(chalk)),
    ("Doubts ", ink(chalk)),
    ("?".repeat(doubts), ink(red, bold: true)),
    ("·".repeat(patience - doubts), ink(faint)),
  ])
}

fn draw_raid(edit frame: Frame, today: Day, raid: Raid, refusal: Refusal?) {
  is_late = raid.time_left <= warning_time
  cells = (raid.time_left.ms() * cells_per_second).ceil_div(1000)
  line(edit frame, 1, 19, [
    ("{raid.time_left.float_seconds().to_fixed(1)}s".pad_start(5) + "  ", ink(chalk, bold: true)),
    ("■".repeat(cells), ink(if is_late { red } else { green })),
  ])
  line(edit frame, 1, 20, [
    ("{raid.customer.title}: ", ink(faint)),
    ("\"{raid.customer.remark}\"", ink(chalk)),
  ])

  if is_late and today.monkey is not none {
    frame.put(1, 21, "She's turning round! Space dives under the awning!", ink(red, bold: true))
  } else if refusal is some(reason) {
    frame.put(1, 21, reason.message, ink(red))
  } else {
    frame.put(1, 21, advice(today, raid), ink(yellow))
  }
}

fn advice(today: Day, raid: Raid) -> Text {
  is_any_red = not today.seller.differences(today.stall.piles).is_empty()
  match today.monkey {
    none => advice_under_awning(raid, is_any_red)
    some(_) if is_any_red => warning_of_red
    some(spot) => advice_on_keeping_still(today, spot)
  }
}

fn advice_under_awning(raid: Raid, is_any_red: Bool) -> Text {
  match words.report_of_sale(raid.customer, raid.sale) {
    // The longest report and this shorter warning just fill the line.
    some(report) if is_any_red => "{report} She'll notice what's red."
    some(report) => "{report} {way_down}"
    none if is_any_red => warning_of_red
    none => way_down
  }
}

fn advice_on_keeping_still(today: Day, spot: Spot) -> Text {
  corner = today.seller.corner
  if spot.is_exposed(today.stall.piles, corner) {
    "The fruit looks right, but she'd see you from the {corner.title}."
  } else {
    "It all looks right from the {corner.title}."
  }
}

fn draw_verdict(edit frame: Frame, today: Day, verdict: Verdict, finding: Size) {
  (headline, detail) = story(today, verdict, finding)
  color = if verdict.giveaway is none and verdict.noticed.is_empty() { green } else { red }
  frame.put(1, 19, headline, ink(color, bold: true))
  frame.put(1, 20, detail, ink(chalk))
  count = verdict.findings().size
  if count > 1 {
    frame.put(66, 20, "← {finding + 1} of {count} →", ink(yellow, bold: true))
  }

  prompt = if today.is_over() { "Enter ends the day." } else { "Enter brings the next customer." }
  loss = if verdict.recovered > 0 {
    "Her broom knocks down {verdict.recovered} of your bananas. "
  } else {
    ""
  }

  frame.put(1, 21, "{loss}{prompt}", ink(yellow))
}

// A headline and its detail, which are about the look's finding at `at` if it found anything.
fn story(today: Day, verdict: Verdict, at: Size) -> (Text, Text) {
  corner = today.seller.corner.title
  findings = verdict.findings()
  if not findings.is_empty() {
    return (
      exclamation(today, verdict, at),
      match findings[at] {
        :monkey(_) => "a monkey, in plain view from the {corner}."
        :difference(feature) => "{words.describe(feature, today.stall.piles, verdict.expected)}."
      },
    )
  }

  if today.customers_so_far() == 0 {
    return ("The market opens.", "She takes a long, proud look at every banana.")
  }

  (
    "\"Nothing missing here.\"",
    if today.monkey is none {
      "From the {corner}, it's all just as she remembers."
    } else {
      "You keep very, very still, and she can't see you from the {corner}."
    },
  )
}

fn exclamation(today: Day, verdict: Verdict, at: Size) -> Text {
  if verdict.giveaway is not none {
    return "\"THIEF!\" {if at == 0 { "This is what gave you away" } else { "She also noticed this" }}:"
  }

  count = verdict.noticed.size.with_noun("difference", "differences")
  plan = if today.is_over() { "but it's closing time" } else { "and will be back to check" }
  "\"Hm. That's odd.\" She notices {count}, {plan}:"
}
