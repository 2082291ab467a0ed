// nothing-missing-here [--seed N] [--relaxed] [--week [--save FILE]]
//
// Plays the game on the terminal until the player quits.
import cli
import io
import screen_io { ScreenIo }
import terminal
import extra/term_ui as ui
import ./app { App }
import ./pace { Pace }
import ./view
import ./week { Week }

// The save is the only file, and it's only ever replaced whole.
claim never uses files except [io.read, io.update]

// Steal bananas behind the seller's back, and leave her stall looking as she remembers it.
data Options {
  seed: u32?,       // play the day or the week that has this number
  relaxed: Bool,    // run the clock at half speed
  week: Bool,       // play Monday to Friday, with a troop to feed
  save: cli.File?,  // keep the week and the best weeks in this file
} where week or save is none, "--save needs --week"

Options is cli.Cli { seed as "--seed N", save as "--save FILE" }

// A day that's picked at random has a number short enough to pass on to a friend.
const random_days = 100_000

// How long the program has to finish after a signal such as SIGTERM.
const time_to_stop = 5s

// Takes over the terminal, runs the view until it ends, and then puts the terminal back.
fn run_on_screen(edit app: App) -> ui.Ending {
  (ending, received) = terminal.full_screen(time_to_stop, screen => with ScreenIo = screen.io() {
    ui.run(
      edit app,
      ui.Options { uses_mouse: false },
      (edit draft, edit provider) => with ui.View = edit provider { view.show(edit draft) },
    )
  })

  // If a signal stopped the program, it exits by that signal once main has returned.
  if received is some(signal) { Signals.exit_with_signal(signal) }
  ending
}

fn open(options: Options) -> App {
  seed = options.seed else u32(Random.below(random_days))
  pace: Pace = if options.relaxed { :relaxed } else { :brisk }
  if not options.week { return App.new(seed, pace) }

  fresh = Week.new(seed, pace)
  if options.save is some(file) { App.of_file(file.path(), fresh) } else { App.of_week(fresh) }
}

fn main() -> u8 {
  options = cli.read<Options>("nothing-missing-here") catch e { return cli.report(e) }
  var app = open(options) catch e {
    return io.report(1, "nothing-missing-here: can't load the save: {e}")
  }

  ending = run_on_screen(edit app) catch e {
    return io.report(1, "nothing-missing-here: can't use the terminal: {e}")
  }

  match ending {
    :quit => 0
    :interrupted => 130  // as a shell reports Ctrl-C
  }
}
