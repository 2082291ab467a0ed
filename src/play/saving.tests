// Saving and resuming a week, by one game or by several that share a file.
import io
import system { FakeDisk, FakeLog }
import /src/app { App }
import /src/day { Day }
import /src/records { Records }
import /src/save { Save }
import /src/week { Week, week_of }
import ./player { Player, down }

with Fs, Disk, FileInfo, FileControl = FakeDisk.new(), Log = FakeLog.new()

fn saved_in(file: Path) -> Save { save.load(file) else panic("nothing was saved") }

// A player who runs the game with `--save`, and asks for the week `fresh`.
fn saving_to(file: Path, fresh: Week = week_of([])) -> Player {
  Player.new(App.of_file(file, fresh))
}

// A player who runs the game again, and asks for another week at another pace.
fn resuming(file: Path) -> Player {
  expect io.exists(file)
  saving_to(file, Week.new(7, :relaxed))
}

const another_games_week = "The week wasn't saved: the file has another game's week."

fn saved_hauls(file: Path) -> List<Int> {
  saved_in(file).week.days.map(entry => entry.outcome.haul)
}

// One of the games that share a file, and the week that it loaded or last saved.
type Sharer { player: Player, own: Week? }

fn Sharer.new(file: Path, fresh: Week) -> Sharer {
  Sharer { player: saving_to(file, fresh), own: save.load(file)?.week }
}

// A game finishes a day with a haul, or quits and is started again with other options.
data Turn { game: Game, deed: Deed }
type Game = Int where 0 <= it < 3
type Deed = starve | eat | feast | restart(is_relaxed: Bool)

test "a week resumes on the morning after its last finished day" {
  var first = saving_to("week.sav")
  first.press("\r")
  first.stash(36)
  expect not io.exists("week.sav")
  first.finish_raid()

  var second = resuming("week.sav")
  morning = second.screen()
  expect second.sign() == "Tuesday, week 23 · Larder 3 · 17 more needed tonight"
  expect second.app.pace is :brisk and second.app.today.morning == Day.new(24).morning
  first.press("\rn")
  expect morning == first.screen() and second.odds() != [25, 25, 25, 25]
  for _ in 0..3 {
    first.press("\r")
    second.press("\r")
    expect second.screen() == first.screen()
    first.finish_raid()
    second.finish_raid()
  }

  var third = resuming("week.sav")
  expect third.screen() == morning
}

test "a save that fails is on the screen, play goes on, and the next save catches up" {
  var player = saving_to("saves/week.sav")
  player.press("\r")
  player.stash(36)
  player.press("\x1b")
  player.finish_raid()
  for key in ["n", "\r", "n"] {
    expect player.screen().contains("The week wasn't saved: no such file or folder.")
    player.press(key)
  }

  expect player.sign().starts_with("Tuesday") and not player.screen().contains("saved")
  player.bring_home(0)
  player.press("n")
  expect player.screen().contains("Week 23 is lost") and player.screen().contains("wasn't saved")

  io.make_folders("saves")
  player.press("n")
  player.bring_home(15)
  expect not player.screen().contains("saved")
  app = resuming("saves/week.sav").app
  expect app.seed == 29 and app.records.best(:brisk)?.total_haul() == 18
}

test "a file that's spoiled during play is left as it is, and each screen says so" {
  var player = saving_to("week.sav")
  io.save("week.sav", "hello")
  player.press("\r{down}")
  player.finish_raid()

  // These are the rows in the market, in the evening and at the summary.
  for (row, key) in [(22, "\r"), (0, "n"), (0, "n")] {
    expect player.screen().lines()[row].trim()
      == "The week wasn't saved: the file isn't a possible save."
    player.press(key)
  }

  expect io.read_text("week.sav") == "hello"
}

test "of two games that play alike, only the first is saved" {
  var first = saving_to("week.sav"), second = saving_to("week.sav")
  first.bring_home(18)
  second.bring_home(18)
  expect not first.screen().contains("saved") and second.screen().contains(another_games_week)
  expect saved_hauls("week.sav") == [18]
}

test "a second game leaves the first one's unfinished week in the file, and adds its own best" {
  var first = saving_to("week.sav", Week.new(23, :brisk))
  var second = saving_to("week.sav", Week.new(5, :relaxed))
  first.bring_home(18)
  second.press("\r{down}")
  second.finish_raid()

  var third = resuming("week.sav")
  expect third.sign() == "Tuesday, week 23 · Larder 3 · 17 more needed tonight"
  expect third.app.records.best(:relaxed)?.seed == 5
  for key in ["\r", "n", "n"] {
    expect second.screen().contains(another_games_week)
    second.press(key)
  }

  expect second.sign().starts_with("Monday, week 10") and not second.screen().contains("saved")
}

test "of two games that resume one week, the first to save keeps the file until its week is over" {
  var monday = saving_to("week.sav")
  monday.bring_home(18)
  var first = resuming("week.sav"), second = resuming("week.sav")
  first.bring_home(20)
  second.bring_home(22)
  expect second.screen().contains(another_games_week) and saved_hauls("week.sav") == [18, 20]

  first.press("n")
  first.bring_home(0)
  expect not first.screen().contains("saved") and saved_hauls("week.sav") == [18, 20, 0]

  second.press("n")
  second.bring_home(21)
  expect not second.screen().contains("saved") and saved_hauls("week.sav") == [18, 22, 21]
  expect second.app.records.best(:brisk) == first.app.week
}

test "however three games take turns at one file, each replaces only its own week or a finished one" (
  turns: [Turn; 16],
) {
  file: Path = "week.sav"
  var games = List.filled_by(3, at => Sharer.new(file, week_of([], u32(23 + at / 2))))
  var best = Records.new()
  for turn in turns {
    edit game = games[turn.game]
    haul = match turn.deed {
      :starve => turn.game
      :eat => 20
      :feast => 30
      :restart(is_relaxed) => {
        game = Sharer.new(file, week_of([], 23, if is_relaxed { :relaxed } else { :brisk }))
        continue
      }
    }

    before = save.load(file)?.week
    game.player.bring_home(haul)
    week = game.player.app.week else panic("it plays a week")
    best.consider(week)

    if before is some(theirs) and not theirs.is_over() and theirs != game.own {
      expect saved_in(file) == Save { week: theirs, records: best }
      expect game.player.screen().contains(another_games_week)
    } else {
      expect saved_in(file) == Save { week, records: best }
      expect not game.player.screen().contains("saved")
      game.own = week
    }

    expect game.player.app.records == best
    game.player.press(if week.is_over() { "nn" } else { "n" })
  }
}
