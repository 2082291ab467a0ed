// A week at the market: the days that are finished, the larder, and how the next morning begins.
import json { Json }
import ./day { Day }
import ./layout { Corner, corner_of }
import ./pace { Pace }
import ./seller { Patience, Wariness }

// `supper` is what the troop eats that night.
pub table Weekday | title: Str  | supper: Size | patience: Patience {
  monday          | "Monday"    | 15           | 5
  tuesday         | "Tuesday"   | 20           | 5
  wednesday       | "Wednesday" | 25           | 4
  thursday        | "Thursday"  | 30           | 4
  friday          | "Friday"    | 35           | 3
}

pub type Catch = seen | doubted

// All that outlasts a day. `doubts` has the corner of each, in the order that she had them.
pub data Outcome { haul: Size, caught: Catch?, doubts: List<Corner> }

pub fn Outcome.of(today: Day) -> Outcome {
  claim result.haul == today.stall.stash
  claim result.doubts == today.seller.doubts.map(feature => corner_of(feature.pile))

  Outcome {
    haul: today.stall.stash,
    caught: match today.giveaway() {
      some(:monkey(_)) => :seen
      some(:difference(_)) => :doubted
      none => none
    },
    doubts: today.seller.doubts.map(feature => corner_of(feature.pile)),
  }
}

// A finished day, with what the troop ate that night and what that left in the larder.
pub data Entry { outcome: Outcome, eaten: Size, left: Size }

pub type Week {
  // The week's number, which is Monday's too.
  pub readonly seed: u32,
  pub readonly pace: Pace,
  pub readonly days: List<Entry>,
}
  claim @days.size <= 5

  // The hauls equal what the troop has eaten plus the larder.
  claim @days.sum(entry => entry.outcome.haul)
    == @days.sum(entry => entry.eaten) + larder_after(@days, @days.size)

  // The troop eats its supper or else all that there is, and no day follows a short supper.
  claim every at in 0..@days.size {
    entry = @days[at]
    entry.eaten + entry.left == larder_after(@days, at) + entry.outcome.haul
      and (entry.eaten == 15 + 5 * at
        or (entry.eaten < 15 + 5 * at and entry.left == 0 and at == @days.size - 1))
  }

  claim every method { @seed == old @seed and @pace == old @pace }

pub Week is Json

fn larder_after(days: [Entry], count: Size) -> Size {
  require count <= days.size

  if count == 0 { 0 } else { days[count - 1].left }
}

pub fn Week.new(seed: u32, pace: Pace) -> Week { Week { seed, pace, days: [] } }

pub fn Week.next(self) -> Week { Week.new(@seed +% u32(Weekday.all.size), @pace) }

// The first day that isn't finished.
pub fn Week.coming_weekday(self) -> Weekday {
  require @days.size < Weekday.all.size

  Weekday.all[@days.size]
}

// The last day that's finished.
pub fn Week.latest_weekday(self) -> Weekday {
  require not @days.is_empty()

  Weekday.all[@days.size - 1]
}

pub fn Week.larder(self) -> Size { larder_after(@days, @days.size) }

// What the larder held that morning.
pub fn Week.larder_on(self, weekday: Weekday) -> Size { larder_after(@days, Int(weekday)) }

// How many more bananas have to be stashed for that night's supper.
pub fn Week.shortfall(self, weekday: Weekday, stash: Size) -> Size {
  max(weekday.supper - @larder_on(weekday) - stash, 0)
}

pub fn Week.total_haul(self) -> Int { @days.sum(entry => entry.outcome.haul) }

pub fn Week.is_lost(self) -> Bool {
  claim result == any at in 0..@days.size { @days[at].eaten < 15 + 5 * at }

  @days.last() is some(entry) and entry.eaten < @latest_weekday().supper
}

pub fn Week.is_over(self) -> Bool {
  claim result == (@is_lost() or @days.size == 5)

  @is_lost() or @days.size == Weekday.all.size
}

pub fn Week.full_suppers(self) -> Size {
  claim result <= @days.size
  claim every at in 0..@days.size { (at < result) == (@days[at].eaten == 15 + 5 * at) }

  if @is_lost() { @days.size - 1 } else { @days.size }
}

// The number of the first day that isn't finished. Day 0 follows the last day that has a number.
pub fn Week.day_number(self) -> u32 { @seed +% u32(@days.size) }

// How the first day that isn't finished begins.
pub fn Week.morning(self) -> Day {
  require not @is_over()

  // It's a fresh day, and all that she brings to it is yesterday's doubts.
  claim identical(result, Day.new((Int(@seed) + @days.size) % (1 << 32), result.seller.wariness))
  claim result.seller.wariness.patience == 5 - @days.size / 2
  claim if @days.last() is some(entry) {
    result.seller.wariness.yesterday == entry.outcome.doubts
  } else {
    result.seller.wariness.yesterday.is_empty()
  }

  yesterday: List<Corner> = if @days.last() is some(entry) { entry.outcome.doubts } else { [] }
  Day.new(@day_number(), Wariness { patience: @coming_weekday().patience, yesterday })
}

// The day's haul goes into the larder, and the troop eats.
pub fn Week.finish_day(edit self, take outcome: Outcome) {
  require not @is_over()
  claim @days.last() is some(entry) and entry.outcome == outcome and @days == old @days + [entry]

  food = @larder() + outcome.haul
  eaten = min(food, @coming_weekday().supper)
  @days.push(Entry { outcome, eaten, left: food - eaten })
}
