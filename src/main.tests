// These tests run the real main on a fake terminal. Time is simulated, so waiting takes no time.
import clock { FakeRandom }
import sockets { FakeSignals }
import system { FakeDisk, FakeEnv, FakeLog, FakeStdin, FakeStdout }
import unix { FakeTerminal }
import ./records { Records }
import ./save
import ./week { week_of }

with Env = FakeEnv.new(),
  Fs, Disk, FileInfo, FileControl = FakeDisk.new(),
  Log = FakeLog.new(),
  Signals = FakeSignals.new(),
  Stdin = FakeStdin { input: [], stays_open: true },
  Stdout, Console = FakeStdout.new(),
  Terminal = FakeTerminal.new()

fn run_with(arguments: Str) -> u8 {
  Env.trusts_arguments = true
  Env.arguments = arguments.words().map(word => Text(word))
  Stdout.out.clear()
  main()
}

test "Esc quits, and the terminal is put back" {
  // If the Esc were lost, the program would rightly keep running.
  run_as_written()
  Stdin.after(1s, "\r")
  Stdin.after(2s, "\x1b")
  expect main() == 0 and Terminal.mode is :normal
  expect Stdout.out.contains("market opens")
}

test "Ctrl-C isn't a success" {
  run_as_written()
  Stdin.after(1s, "\x03")
  expect main() == 130
}

test "the terminal is put back after SIGTERM" {
  run_as_written()  // If the signal were lost, the program would rightly keep running.
  Signals.after(1s, :term)
  _ = main()
  expect Terminal.mode is :normal and Signals.exit_signal == :term
}

test "it says so if there's no terminal" {
  Terminal.attached = false
  expect main() == 1 and Log.lines.any(line => line.contains("can't use the terminal"))
}

// Plays until the evening, and returns the number that it gives the day.
fn day_played(arguments: Str) -> Text {
  // The monkey waits on the scales for longer than any customer stays, even at half speed.
  Stdin.after(1s, "\r\r\x1b[B")
  Stdin.after(24s, "\r")
  Stdin.after(25s, "\x1b")
  expect run_with(arguments) == 0
  output = Stdout.out.utf8_lossy()
  (before, some(_)) = output.cut_text("'s haul") else panic("there was no evening")
  before.cut_last(' ').1 else panic("the day has no number")
}

test "--seed chooses the day" {
  run_as_written()
  seed = each("0", "22", "23", "100000", "4294967295")
  expect day_played("--seed {seed} --relaxed") == seed
}

test "without --seed, the day is picked at random" with Random = FakeRandom {} {
  run_as_written()
  days = List.filled_by(3, _ => day_played(""))
  expect Set.of(days).size == 3 and days.all(day => day.size <= 5)
}

test "the clock runs at full speed, unless --relaxed halves it" {
  run_as_written()
  is_relaxed = each(false, true)
  arguments = if is_relaxed { "--seed 23 --relaxed" } else { "--seed 23" }

  // The monkey waits on the scales for 7 seconds, and the postman stays for 6.
  Stdin.after(1s, "\r\r\x1b[B")
  Stdin.after(8s, "\x1b")
  expect run_with(arguments) == 0 and Stdout.out.contains("THIEF!") == not is_relaxed
}

test "--week starts on the Monday of the week that --seed chooses" {
  run_as_written()
  Stdin.after(1s, "\r")
  Stdin.after(2s, "\x03")
  expect run_with("--week --seed 23") == 130 and Stdout.out.contains("Monday, week 23")
}

test "Ctrl-C interrupts the game even while Esc is asking" {
  run_as_written()
  Stdin.after(1s, "\r\x1b")
  Stdin.after(2s, "\x03")
  expect run_with("--week") == 130 and Stdout.out.contains("Really quit?")
}

test "a seed that isn't a day's number is refused" {
  expect run_with("--seed {each("-1", "4294967296", "banana")}") == 2
}

fn save_a_monday() {
  var file = save.open("week.sav").0, records = Records.new()
  file.save(week_of([18]), edit records)
}

test "--save needs --week" {
  expect run_with("--save week.sav") == 2 and Fs.files.is_empty()
}

test "a day's last look is saved, and only with --save" {
  run_as_written()
  (arguments, files) = each(("", 0), ("--week", 0), ("--week --save week.sav", 1))
  Stdin.after(1s, "\r\r\x1b[B")
  Stdin.after(13s, "\x03")
  expect run_with(arguments) == 130 and Stdout.out.contains("THIEF!") and Fs.files.size == files
}

test "an unfinished week resumes with its own number and pace" {
  run_as_written()
  save_a_monday()
  Stdin.after(1s, "\x1b")
  expect run_with("--week --seed 7 --relaxed --save week.sav") == 0
  expect Stdout.out.contains("Week 23 resumes on Tuesday, with its own number and normal pace.")
}

test "after a finished week the options choose a new one, and the best is kept" {
  run_as_written()
  Stdin.after(1s, "\r\r\x1b[B")
  Stdin.after(8s, "\x03")
  expect run_with("--week --seed 23 --save week.sav") == 130

  (option, heading, best) = each(
    (
      "",
      "at the normal pace.",
      "Best normal week: 0 full suppers, and a total haul of 0 (week 23).",
    ),
    ("--relaxed", "at the relaxed pace.", "No best week at the relaxed pace yet."),
  )
  Stdin.after(1s, "\x1b")
  expect run_with("--week --seed 7 {option} --save week.sav") == 0
  expect Stdout.out.contains("Week 7, Monday to Friday, {heading}") and Stdout.out.contains(best)
}

test "a bad save is reported, and left as it was" {
  save_a_monday()
  whole = io.read_text("week.sav")
  contents = each("hello", "", whole[..whole.size / 2])
  io.save("week.sav", contents)
  expect run_with("--week --save week.sav") == 1 and io.read_text("week.sav") == contents
  expect Log.lines.any(line => line.contains("isn't a possible save"))
}

test "so is one that can't be read" {
  save_a_monday()
  Fs.denied = ["week.sav"]
  expect run_with("--week --save week.sav") == 1
  expect Log.lines.any(line => line.contains("can't load the save"))
}
