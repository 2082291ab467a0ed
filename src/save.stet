// The save file, which holds one week and the best weeks, as JSON. This module loads it, saves to
// it and words what goes wrong.
import io
import json { Json }
import ./day { Day }
import ./layout { Corner }
import ./pace { Pace }
import ./records { Records }
import ./week { Outcome, Week }

pub data Save { week: Week, records: Records }

pub Save is Json { is_saved = true }

pub data Impossible {}

pub Impossible is Shown {
  fn text(self) -> LogLine { "the file isn't a possible save" }
}

data AnotherGamesWeek {}

// A save that failed, with the reason in the screen's words.
pub data Unsaved { reason: Text }

// The file as one game knows it. Other games may save to it too.
pub type SaveFile {
  path: Path,
  // The only unfinished weeks that this game may replace: the one that it loaded or last saved, and
  // each that it has failed to save since, as a save that fails may still have reached the file.
  weeks_maybe_saved: List<Week> = [],
}

// Three weeks take under 8 KB, so a file that's larger than this needn't be read to be refused.
const max_bytes = 1 << 20

// The screen stands still while another game is saving to the same file.
const max_wait = 2s

// Returns none if there's no such file.
pub fn load(file: Path) -> Save? {
  contents = io.read(file, max_bytes) catch io.Error { reason: :missing, .. } { return none }
  parse(contents)
}

// Returns the file, and what it holds if it's there.
pub fn open(path: Path) -> (SaveFile, Save?) {
  saved = load(path) else return (SaveFile { path }, none)
  (SaveFile { path, weeks_maybe_saved: [saved.week] }, saved)
}

// Saves the week, and leaves both the file and `records` with the best weeks of the two. The best
// weeks are shared even if it fails because the file has another game's week.
pub fn SaveFile.save(edit self, week: Week, edit records: Records) {
  // It's a cleanup so that a signal doesn't cost the day that has just been played.
  as_cleanup(() => @store(week, edit records)) catch e {
    fail Unsaved {
      reason: match e {
        io.Error(error) => "{error.reason}"
        Impossible(impossible) => "{impossible}"
        AnotherGamesWeek(_) => "the file has another game's week"
      },
    }
  }
}

fn SaveFile.store(edit self, week: Week, edit records: Records) {
  ours = Save { week, records }
  var best = copy records, is_writing_our_week = false
  io.update(@path, max_bytes, max_wait, contents => {
    in_file = if contents is some(saved) { parse(saved) } else { none }
    merged = merge(in_file, ours, @weeks_maybe_saved)
    best = merged.records
    is_writing_our_week = not is_another_games(in_file, @weeks_maybe_saved)
    json.encode(merged).into_bytes()
  }) catch e {
    if is_writing_our_week { @weeks_maybe_saved.push(week) }
    fail e
  }

  records = best
  if not is_writing_our_week { fail AnotherGamesWeek {} }
  @weeks_maybe_saved = [week]
}

// Whether the file has an unfinished week that isn't one of this game's. It may be equal to the
// week that's being saved, so the result of `merge` doesn't tell.
fn is_another_games(in_file: Save?, own: [Week]) -> Bool {
  claim result
    == (in_file is some(theirs) and not theirs.week.is_over() and not own.has(theirs.week))

  week = in_file?.week else return false
  not week.is_over() and not own.has(week)
}

// What a save leaves in the file.
fn merge(in_file: Save?, ours: Save, own: [Week]) -> Save {
  // Another game's unfinished week stays as it is, and any other week makes way.
  claim if in_file is some(theirs) and not theirs.week.is_over() and not own.has(theirs.week) {
    result.week == theirs.week
  } else {
    result.week == ours.week
  }

  // Either way, nobody's best week is lost, except to one that's at least as good.
  claim holds_the_best_of(result.records, ours.records)
  claim if in_file is some(theirs) { holds_the_best_of(result.records, theirs.records) }

  theirs = in_file else return ours
  var records = theirs.records
  for best in best_weeks(ours.records) { records.consider(best) }
  Save { week: if is_another_games(in_file, own) { theirs.week } else { ours.week }, records }
}

spec fn holds_the_best_of(kept: Records, earlier: Records) -> Bool {
  every pace: Pace {
    if earlier.best(pace) is some(week) { not kept.is_beaten_by(week) }
  }
}

fn best_weeks(records: Records) -> List<Week> { Pace.all.filter_map(pace => records.best(pace)) }

// Decoding tests the claims of Week and Records, which cover the suppers and the larder.
pub fn parse(contents: [u8]) -> Save {
  save = json.decode_saved<Save>(contents) catch _ { fail Impossible {} }
  if not save.is_possible() { fail Impossible {} }
  save
}

fn Save.is_possible(self) -> Bool {
  not @week.days.is_empty()
    and could_be_played(@week)
    and best_weeks(@records).all(could_be_played)
    and not @records.is_beaten_by(@week)
}

fn could_be_played(week: Week) -> Bool {
  var replay = Week.new(week.seed, week.pace)
  for entry in week.days {
    if not could_end_with(replay.morning(), entry.outcome) { return false }
    replay.finish_day(entry.outcome)
  }

  true
}

fn could_end_with(morning: Day, outcome: Outcome) -> Bool {
  // The first customer always buys a banana. A chef buys two, but in older saves he bought one.
  largest_stash = morning.stall.total - 1
  largest_haul = if outcome.caught is none { largest_stash } else { largest_stash.ceil_div(2) }
  if outcome.haul > largest_haul { return false }

  patience = morning.seller.wariness.patience
  if outcome.doubts.size < patience { return outcome.caught != :doubted }
  outcome.caught is not none and could_be_one_look(outcome.doubts[patience - 1..])
}

// A look goes in reading order and misses a corner. Of each other corner's two piles, it shows at
// most the height, one side of the bunch and the limes.
fn could_be_one_look(doubts: [Corner]) -> Bool {
  counts = Corner.all.map(corner => doubts.count(doubt => doubt == corner))
  doubts.map(corner => Int(corner)).is_sorted()
    and counts.has(0)
    and counts.all(count => count <= 6)
}
