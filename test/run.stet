// Types into the built program, PROGRAM, on a terminal of its own, and checks what it draws.
//
// It plays one short day against the real clock, and saves a week on the real disk. Whole screens
// are tested in src/play/.
import exec
import net
import tasks
import extra/tui

// Plays the program's output on `screen`, which is a terminal emulator, until that shows `text`.
fn wait_for(terminal: net.Conn, edit screen: tui.Pane, text: Str) {
  while not screen.frame(0).text().contains(text) {
    output = tasks.limit_waits(10s, () => terminal.next()) catch _ { none }
    _ = screen.push(output else panic("it didn't show {text}, but {screen.frame(0).text()}"))
  }
}

// Starts the game, plays it from its title screen, and quits with Esc.
fn run<E>(program: exec.Command, play: fn(net.Conn, edit tui.Pane) fails E) {
  options = exec.Start {
    input: :terminal,
    output: :terminal,
    rows: 24,
    columns: 80,
    input_permit: exec.any_input(),
  }

  :started(child) = exec.start(program, options) else panic("it didn't start")
  terminal = Exec.stream(child, :input) else panic("it has no terminal")
  var screen = tui.Pane.new(80, 24, 0)
  wait_for(terminal, edit screen, "You are a monkey.")
  play(terminal, edit screen)
  terminal.add("\x1b".bytes)

  // Read to the end, since it can't end while the terminal's buffer is full.
  while tasks.limit_waits(10s, () => terminal.next()) is not none {}
  if not exec.wait_for_end(child) is :exited(0) { panic("it didn't end cleanly") }
}

fn play_a_day(terminal: net.Conn, edit screen: tui.Pane) {
  terminal.add("\r\r".bytes)
  wait_for(terminal, edit screen, "Customer 1/10")

  // Down, left, pluck, turn, dive, and then down again, to be seen when the real clock runs out.
  terminal.add("\x1b[B\x1b[Daw \x1b[B".bytes)
  wait_for(terminal, edit screen, "Stash 1")
  wait_for(terminal, edit screen, "a monkey, in plain view")
  terminal.add("\r".bytes)
  wait_for(terminal, edit screen, "haul: 1 banana")
}

fn main() {
  program = Env.get("PROGRAM") else panic("PROGRAM isn't set")
  run("{program}", play_a_day)
  run("{program} --week --seed 23 --save week.sav", play_a_day)
  run("{program} --week --save week.sav", (terminal, edit screen) => {
    wait_for(terminal, edit screen, "a total haul of 1 (week 23)")
  })
}
