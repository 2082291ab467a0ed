// What the screen shows, and what each key does.
import extra/term_ui as ui
import extra/tui { Frame, Key }
import ./app { App }
import ./day { Action }
import ./evening
import ./market
import ./paint { fill, night, screen_columns, screen_rows }
import ./status
import ./summary
import ./title

pub const tick = 100ms
const page_time = 400ms

table action_for(key: Key) -> Action? {
  :left                    => :step(:left)
  :right                   => :step(:right)
  :up                      => :step(:up)
  :down                    => :step(:down)
  :char('a') or :char('A') => :trick(:take_from(:bunch(:left)))
  :char('d') or :char('D') => :trick(:take_from(:bunch(:right)))
  :char('s') or :char('S') => :trick(:take_from(:heap))
  :char('w') or :char('W') => :trick(:turn)
  :char('e') or :char('E') => :trick(:lime)
  :char('r') or :char('R') => :trick(:put_back)
  :char(' ')               => :dive
  else                     => none
}

// This runs again after every key or timer, so the state changes only inside a handler.
pub fn show(edit app: App) {
  offer_quit(edit app)

  // The game stands still while it can't be shown whole.
  ui.with_size((columns, rows) => {
    if columns < screen_columns or rows < screen_rows {
      if app.is_asking { ui.text(status.question) }
      ui.text(
        "Paused. The stall needs a terminal of {screen_columns} by {screen_rows}, and this is {columns} by {rows}."
      )
      return
    }

    if ui.is_pressed(:enter) { app.go_on() }
    match app.screen {
      :title => {}
      :market => play(edit app)
      :evening(_) => browse(edit app)
      :summary(_) => offer_next(edit app)
    }

    ui.canvas((edit frame) => {
      fill(edit frame, 0, 0, frame.columns, frame.rows, night)
      frame.put_frame((columns - screen_columns) / 2, (rows - screen_rows) / 2, screen(app))
    })
  })
}

// Q is too close to W and A to be the way out.
fn offer_quit(edit app: App) {
  if ui.is_pressed(:escape) {
    if app.asks_before_quitting() { app.set_asking(true) } else { ui.quit() }
  }

  ui.intercept_keys(event => {
    :key(key, mods) = event else return false
    is_for_terminal = mods is :ctrl and key is :char('c') | :char('z')
    if not app.is_asking or is_for_terminal { return false }
    if key is :char('y') | :char('Y') and mods is :plain { ui.quit() }
    app.set_asking(false)
    true
  })
}

fn play(edit app: App) {
  if app.today.phase is :watching(_) {
    if ui.is_pressed(:left) { app.move_in_findings(-1) }
    if ui.is_pressed(:right) { app.move_in_findings(1) }
    return
  }

  ui.intercept_keys(event => {
    :key(key, :plain) = event else return false
    action = action_for(key) else return false
    app.act(action)
    true
  })

  if ui.every("clock", tick) {
    app.pass_time(tick)
    if app.today.is_over() { app.save_week() }
  }
}

fn browse(edit app: App) {
  if ui.is_pressed(:left) { app.turn_page(-1) }
  if ui.is_pressed(:right) { app.turn_page(1) }
  offer_next(edit app)
  if app.is_replaying and ui.every("replay", page_time) { app.replay_next_page() }
}

fn offer_next(edit app: App) {
  if ui.is_pressed(:char('n')) or ui.is_pressed(:char('N')) { app.go_to_next() }
}

fn screen(app: App) -> Frame {
  var frame = paint.blank_screen()
  match app.screen {
    :title => title.draw(edit frame, app.week, app.records)
    :market => market.draw(edit frame, app)
    :evening(page) =>
      evening.draw(edit frame, app.today, page, app.seed, app.week, app.save_failure)
    :summary(week) => summary.draw(edit frame, week, app.records, app.save_failure)
  }

  frame
}
