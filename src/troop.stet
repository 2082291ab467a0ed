// What a week adds to the market and the evening: the larder, and the troop's supper.
import extra/tui { Frame }
import ./paint { centered, chalk, green, ink, red, wood }
import ./week { Week, Weekday }

// The sign hangs on the awning.
pub fn draw_sign(edit frame: Frame, week: Week, weekday: Weekday, stash: Size) {
  shortfall = week.shortfall(weekday, stash)
  need = "{if shortfall == 0 { "No" } else { "{shortfall}" }} more needed tonight"
  text = " {weekday.title}, week {week.seed} · Larder {week.larder_on(weekday)} · {need} "
  centered(edit frame, 39, 1, text, ink(chalk, wood, bold: true))
}

pub fn draw_supper(edit frame: Frame, week: Week, weekday: Weekday) {
  entry = week.days[Int(weekday)]
  ending = if week.is_lost() {
    " The week is lost."
  } else if week.is_over() {
    " The week is won!"
  } else {
    ""
  }

  meal = "The troop eats {entry.eaten} of the {weekday.supper} that it needs.{ending}"
  frame.put(13, 4, meal, ink(if week.is_lost() { red } else { green }))

  food = "{week.larder_on(weekday)} in the larder + {entry.outcome.haul} hauled"
  sum = "Supper: {food} - {entry.eaten} eaten = {entry.left} left."
  centered(edit frame, 40, 21, sum, ink(chalk, bold: true))
}
