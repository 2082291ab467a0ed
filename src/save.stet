// The save file, which holds one week and the best weeks, as JSON.
import io
import json { Json }
import ./day { Day }
import ./layout { Corner }
import ./pace { Pace }
import ./records { Records }
import ./week { Outcome, Week }

pub data Save { week: Week, records: Records }

pub Save is Json { is_saved = true }

pub data Impossible {}

pub Impossible is Shown {
  fn text(self) -> LogLine { "the file isn't a possible save" }
}

// Three weeks take under 8 KB, so a file that's larger than this needn't be read to be refused.
const max_bytes = 1 << 20

// The screen stands still while another game is saving to the same file.
const max_wait = 2s

// Returns none if there's no such file.
pub fn load(file: Path) -> Save? {
  contents = io.read(file, max_bytes) catch io.Error { reason: :missing, .. } { return none }
  parse(contents)
}

// What a save leaves in the file. If it's refused, the file keeps another game's week.
pub data Stored { save: Save, is_refused: Bool }

// Another game may have saved since this one began. `own` has the week that this one loaded or last
// saved, which is the only unfinished week that it may replace. A save that fails may still have
// reached the file, so `own` has the weeks of those too, until one works.
pub fn store(file: Path, ours: Save, edit own: List<Week>) -> Stored {
  // Nothing is written unless `merge` has run.
  var stored = Stored { save: ours, is_refused: true }
  io.update(file, max_bytes, max_wait, contents => {
    stored = merge(if contents is some(saved) { parse(saved) } else { none }, ours, own)
    json.encode(stored.save).into_bytes()
  }) catch e {
    if not stored.is_refused { own.push(ours.week) }
    fail e
  }

  if not stored.is_refused { own = [ours.week] }
  stored
}

fn merge(in_file: Save?, ours: Save, own: [Week]) -> Stored {
  // Another game's unfinished week stays as it is, and any other week makes way.
  claim if in_file is some(theirs) and not theirs.week.is_over() and not own.has(theirs.week) {
    result.is_refused and result.save.week == theirs.week
  } else {
    not result.is_refused and result.save.week == ours.week
  }

  // Either way, nobody's best week is lost, except to one that's at least as good.
  claim holds_the_best_of(result.save.records, ours.records)
  claim if in_file is some(theirs) { holds_the_best_of(result.save.records, theirs.records) }

  theirs = in_file else return Stored { save: ours, is_refused: false }
  var records = theirs.records
  for best in best_weeks(ours.records) { records.consider(best) }
  is_refused = not theirs.week.is_over() and not own.has(theirs.week)
  Stored {
    save: Save { week: if is_refused { theirs.week } else { ours.week }, records },
    is_refused,
  }
}

spec fn holds_the_best_of(kept: Records, earlier: Records) -> Bool {
  every pace: Pace {
    if earlier.best(pace) is some(week) { not kept.is_beaten_by(week) }
  }
}

fn best_weeks(records: Records) -> List<Week> { Pace.all.filter_map(pace => records.best(pace)) }

// Decoding tests the claims of Week and Records, which cover the suppers and the larder.
pub fn parse(contents: [u8]) -> Save {
  save = json.decode_saved<Save>(contents) catch _ { fail Impossible {} }
  if not save.is_possible() { fail Impossible {} }
  save
}

fn Save.is_possible(self) -> Bool {
  not @week.days.is_empty()
    and could_be_played(@week)
    and best_weeks(@records).all(could_be_played)
    and not @records.is_beaten_by(@week)
}

fn could_be_played(week: Week) -> Bool {
  var replay = Week.new(week.seed, week.pace)
  for entry in week.days {
    if not could_end_with(replay.morning(), entry.outcome) { return false }
    replay.finish_day(entry.outcome)
  }

  true
}

fn could_end_with(morning: Day, outcome: Outcome) -> Bool {
  // The first customer always buys a banana. A chef buys two, but in older saves he bought one.
  largest_stash = morning.stall.total - 1
  largest_haul = if outcome.caught is none { largest_stash } else { largest_stash.ceil_div(2) }
  if outcome.haul > largest_haul { return false }

  patience = morning.seller.wariness.patience
  if outcome.doubts.size < patience { return outcome.caught != :doubted }
  outcome.caught is not none and could_be_one_look(outcome.doubts[patience - 1..])
}

// A look goes in reading order and misses a corner. Of each other corner's two piles, it shows at
// most the height, one side of the bunch and the limes.
fn could_be_one_look(doubts: [Corner]) -> Bool {
  counts = Corner.all.map(corner => doubts.count(doubt => doubt == corner))
  doubts.map(corner => Int(corner)).is_sorted()
    and counts.has(0)
    and counts.all(count => count <= 6)
}
