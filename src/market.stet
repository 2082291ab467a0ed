// The market's screen: the stall, the lines around it, and what a week adds to them.
import extra/tui { Frame }
import ./app { App }
import ./paint { centered, chalk, ink, wood }
import ./scene
import ./status
import ./week { Week, Weekday }
import ./widgets { draw_save_failure }

pub fn draw(edit frame: Frame, app: App) {
  scene.draw(edit frame, app.today)
  status.draw(edit frame, app.today, app.refusal, app.finding)
  if app.day_of_week() is some((week, weekday)) {
    draw_sign(edit frame, week, weekday, app.today.stall.stash)
  }

  // No row is spare, so these cover the keys.
  if app.is_asking { status.draw_question(edit frame) }
  draw_save_failure(edit frame, status.keys_row, app.save_failure)
}

// The sign hangs on the awning.
fn draw_sign(edit frame: Frame, week: Week, weekday: Weekday, stash: Size) {
  shortfall = week.shortfall(weekday, stash)
  need = "{if shortfall == 0 { "No" } else { "{shortfall}" }} more needed tonight"
  text = " {weekday.title}, week {week.seed} · Larder {week.larder_on(weekday)} · {need} "
  centered(edit frame, 39, 1, text, ink(chalk, wood, bold: true))
}
