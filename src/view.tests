import system { FakeDisk, FakeLog }
import ./monkey { Spot }
import ./pace { Pace }
import ./pile
import ./play/player { Player, down, left, playing, pluck_every_bunch, raiding, right, seed, up }
import ./records
import ./robber { way_to }
import ./screen { pointers }
import ./week { Outcome, Week, week_of }

with Fs, Disk, FileInfo, FileControl = FakeDisk.new(), Log = FakeLog.new()

test "the keys move the monkey and work its tricks, with or without Caps Lock" {
  var player = raiding()
  player.press(each("{down}{down}e{up}{left}aawdse", "{down}{down}E{up}{left}AAWDSE"))
  expect player.app.today.monkey == Spot.of(1)
  expect player.app.today.stall.piles[1] == pile.Pile { left: 3, right: 0, loose: 3 }
  player.press(" {down}{left}se ")
  expect player.app.today.stall.piles[1] == pile.Pile { left: 3, right: 0, loose: 2, limes: 1 }
  expect player.app.today.stall.stash == 4 and player.app.today.monkey is none
}

test "R puts a banana back, with or without Caps Lock" {
  var player = raiding()
  player.press("{down}{left}aa{each("r", "R")}")
  expect player.app.today.stall.piles[1] == pile.Pile { left: 2, right: 3, loose: 3 }
}

test "she turns round when the customer's time is up, and the screen warns of it" {
  var player = raiding()
  player.wait(player.time_left() - 2100ms)
  expect not player.screen().contains("hm?")
  player.wait(2s)
  expect player.screen().contains("hm?") and player.time_left() == 100ms
  player.wait(100ms)
  expect player.app.today.phase is :watching(_)
}

test "every customer gives the monkey their whole time, whatever it presses and however long it waited" {
  var player = Player.new(App.new(seed))
  for _ in 0..10 {
    player.wait(250ms)
    player.session.advance(50ms)
    player.press("\r")
    :distracted(raid) = player.app.today.phase else panic("no customer came")
    for _ in 0..raid.customer.time / 1s {
      player.press("{down}{left}\rn ")
      player.wait(900ms)
      player.session.advance(99ms)
      player.press(" ")
      expect player.app.today.phase is :distracted(_)
      player.session.advance(1ms)
      _ = player.screen()
    }

    expect player.app.today.phase is :watching(_)
  }
}

test "piles that she can't see say so" {
  var player = raiding()
  expect player.screen().count("out of sight") == 3
}

test "Esc quits, and q doesn't" {
  var player = raiding()
  player.press("q")
  expect not player.session.has_quit()
  player.press("\x1b")
  expect player.session.has_quit()
}

test "what she would notice is red until it's hidden" {
  var player = raiding()
  player.press("{down}{left}a")
  expect player.marks() == [" ╭▗▛▗▛", " ╰▝▙▝▙", " gap! "]
  player.press("w")
  expect player.marks() == [] and player.screen().contains("The fruit looks right, but")
  player.press(" ")
  player.finish_raid()
  expect player.screen().contains("Nothing missing here.")
  expect player.screen().contains("Stash 1  In hand 0  Stall 68  Sold 1")
}

test "where she'd see the monkey, the line says so, and not that it all looks right" {
  var player = raiding()
  for _ in ["the scales", "the crate"] {
    player.press(down)
    expect player.advice() == "The fruit looks right, but she'd see you from the top left."
    expect player.marks() == []
  }

  player.press(right)
  expect player.advice() == "It all looks right from the top left."
}

test "a lime isn't counted as a banana in hand" {
  var player = raiding()
  player.press("{down}{down}e{left}a")
  expect player.screen().contains("Stash 0  In hand 1  Stall 68  Sold 1")
}

test "a difference that she notices is a doubt, and raises the odds of its corner" {
  var player = raiding()
  player.press("{down}{right}s ")
  player.finish_raid()
  screen = player.screen()
  expect screen.contains("the inner top right pile has sunk.") and screen.contains("Doubts ?····")
  expect screen.lines()[10].trim().ends_with("? 50%") and screen.count("17%") == 3
  expect pointers(player.frame()) == []
}

test "only the difference that gave the monkey away is marked" {
  var player = raiding()
  player.press("{down}{right}a{left}{left}a{left}a{down}a {down}{down}{left}aa ")
  player.finish_raid()
  expect player.screen().contains("the inner bottom left pile showed 3 bananas, and now shows 1.")
  expect pointers(player.frame()) == [(28, 18)]
  expect player.marks() == [" ╭ ╭▗▛", " ╰ ╰▝▙"]
}

test "how far a pile has sunk out of her sight makes no difference to the giveaway" {
  var player = raiding()
  player.press("{down}{right}{"s".repeat(each(1, 2, 3))} ")
  player.press("{down}{left}a{left}a{down}a {down}{down}{left}aa ")
  player.finish_raid()
  expect player.screen().contains("the inner bottom left pile showed 3 bananas, and now shows 1.")
  expect pointers(player.frame()) == [(28, 18)]
}

// Presses the keys during a raid, waits for her look, and returns the words for all that she
// noticed.
fn Player.raid(edit self, keys: Str) -> List<Text> {
  @press(keys)
  @finish_raid()
  :watching(verdict) = @app.today.phase else panic("she hasn't looked")
  var told = List<Text>()
  for _ in verdict.noticed {
    told.push(@screen().lines()[20].cut_text("←").0.trim())
    @press(right)
  }

  told
}

const inner_has_sunk = "the inner top left pile has sunk."
const outer_has_sunk = "the outer top left pile has sunk."

test "a pile that sinks out of her sight is one doubt, however much lower she later finds it" {
  var player = raiding()
  expect player.raid("{down}{left}sss ") == [inner_has_sunk]
  for _ in 0..2 {
    player.press("\r")
    expect player.marks() == []
    player.press("{down}{left}{left}s ")
    expect player.screen().count("sunk!") == 1
    expect player.raid("") == [outer_has_sunk]
  }

  screen = player.screen()
  expect screen.contains("Stash 5  In hand 0  Stall 62  Sold 3 ")
  expect screen.contains("Doubts ???··") and not player.app.today.is_over()
}

test "a pile that has risen, but not to her guess, isn't said to have sunk" {
  var player = raiding()
  expect player.raid("{down}{left}sss ") == [inner_has_sunk]
  expect player.raid("\r{down}{down}e{up}{left}e{left}s ") == [outer_has_sunk]
  expect player.screen().contains("Doubts ??···")
}

test "a pile that's taller than her guess is a doubt" {
  var player = raiding()
  expect player.raid("{down}{left}ss ") == [inner_has_sunk]
  expect player.raid("\r{down}{down}ee{up}{left}ee ") == ["the inner top left pile has grown."]
  expect player.screen().contains("Doubts ??···")
}

test "once she has seen a sunken pile's true height, it counts if it sinks again" {
  var player = raiding()
  expect player.raid("{down}{left}ss ") == [inner_has_sunk]
  expect player.raid("\r{down}{left}{left}ss ") == [outer_has_sunk]
  expect player.raid("\r{down}{left}s ") == [inner_has_sunk]
  expect player.screen().contains("Doubts ???··")
}

test "a monkey that's seen is marked itself" {
  var player = raiding()
  player.press(down)
  player.finish_raid()
  expect player.screen().contains("a monkey, in plain view")
    and pointers(player.frame()) == [(39, 10)]
}

test "the arrows step through all that she noticed, and the pointer stays at the giveaway" {
  var player = raiding()
  player.press(pluck_every_bunch)
  player.finish_raid()
  player.press(left)
  piles = [
    "outer top left", "inner top left", "inner top right", "outer bottom left", "inner bottom left",
  ]
  for at, name in piles {
    screen = player.screen()
    expect screen.contains("the {name} pile showed") and screen.contains("← {at + 1} of 5 →")
    expect screen.contains("gave you away") == (at == 0) and pointers(player.frame()) == [(14, 10)]
    player.press(right)
  }

  expect player.screen().contains("5 of 5")
  player.press(left)
  expect player.screen().contains("the outer bottom left pile")
}

test "a monkey that's seen comes before the look's doubts" {
  var player = raiding()
  player.press("{down}{left}a")
  player.finish_raid()
  expect player.screen().contains("a monkey, in plain view") and player.screen().contains("1 of 2")
  player.press(right)
  expect player.screen().contains("the inner top left pile showed 3 bananas, and now shows 2.")
}

test "the arrows step through doubts that don't catch the monkey, and each look starts at its first" {
  var player = raiding()
  player.press("{down}{left}a{down}a ")
  player.finish_raid()
  player.press(right)
  expect player.screen().contains("the inner bottom left pile") and pointers(player.frame()) == []
  player.press("\r{down}")
  player.finish_raid()
  expect player.screen().contains("a monkey, in plain view")
    and not player.screen().contains("1 of 1")
}

test "a sunken pile that she noticed isn't called unseen when something else gives the monkey away" {
  var player = raiding()
  player.press("{down}{right}s{left}{left}")
  player.finish_raid()
  screen = player.screen()
  expect screen.contains("a monkey, in plain view") and screen.contains("Doubts ?····")
  expect not screen.contains("unseen")
}

test "the pointer at the crate leaves the words beside it whole" {
  var player = raiding()
  player.press("{down}{down}")
  player.finish_raid()
  expect player.screen().count("out of sight") == 3
}

test "a key that's refused says why" {
  var player = raiding()
  player.press("{down}{left}e")
  expect player.screen().contains("You have no lime.")
  player.press(right)
  expect not player.screen().contains("You have no lime.")
}

test "at the crate A, S and D change nothing and point to E, which fetches a lime" {
  var player = raiding()
  player.press("{down}{down}")
  before = player.app.today.stall
  player.press(each("a", "s", "d", "ASD"))
  expect player.app.today.stall.limes_in_hand == 0 and player.app.today.stall == before
  expect player.advice() == "Only E fetches a lime from the crate."
  player.press("e")
  expect player.app.today.stall.limes_in_hand == 1 and player.app.today.stall.limes_in_crate == 8
}

test "a monkey with four limes isn't told that a dive will free a paw" {
  var player = raiding()
  player.press("{down}{down}eeee{left}a")
  expect player.screen().contains("All four paws hold limes. R puts one back at the crate.")
  player.press("{right}r{left}a")
  expect player.app.today.stall.in_hand == 1
}

test "a monkey isn't sent to an empty crate for a lime" {
  var player = raiding()
  for way in ["{up}{left}", "{up}{right}", left] { player.press("{down}{down}eee{way}sesese ") }

  player.press("{down}{left}{left}e")
  expect player.app.today.stall.limes_in_crate == 0
  expect player.screen().contains("You have no lime, and the crate is empty.")
}

test "she'll be back to check after the ninth customer, but not after the tenth" {
  var player = Player.new(App.new(seed))
  customer = each(9, 10)
  for _ in 1..customer {
    player.press("\r")
    player.app.pass_time(1m)
  }

  player.press("\r{down}")
  corner = player.app.today.seller.corner
  if corner.shelf is :lower { player.press(down) }
  player.press(if corner.side is :left { "{left}{left}s " } else { "{right}{right}s " })
  player.finish_raid()
  expect player.screen().contains("She notices 1 difference")
  expect player.screen().contains("will be back to check") == (customer == 9)
}

test "the day ends with the haul, and replays the stall beside the morning's" {
  var player = raiding()
  player.press("{down}{down}e{up}{right}{right}aaa {down}{left}se ")
  player.finish_raid()
  player.press("\r{down}")
  player.finish_raid()
  player.press("\r")
  screen = player.screen()
  expect screen.contains("Day 23's haul: 2 bananas")
    and screen.contains("Caught in the open. She got 2 back.")
  expect screen.contains("BEFORE") and screen.contains("Really: 70 bananas and 0 limes.")
  expect screen.contains("AFTER customer 1 of 10")
    and screen.contains("Really: 65 bananas and 1 lime.")
  expect screen.contains("She believes in 69 bananas.")
  expect screen.contains("64 on the stall + 4 sold + 2 in the stash = 70.")

  player.wait(5s)
  expect player.screen().contains("AFTER customer 2 of 10")
  player.press("{right}{left}{left}\r")
  player.wait(5s)
  expect player.screen().contains("AFTER customer 1 of 10")
  player.press(right)
  expect player.screen().contains("AFTER customer 2 of 10")
}

test "the evening's picture marks the difference that gave the monkey away" {
  var player = raiding()
  player.press("{down}{right}a{left}{left}a{left}a{down}a {down}{down}{left}aa ")
  player.finish_raid()
  player.press("\r")
  expect pointers(player.frame()) == [(55, 18)] and player.marks() == ["╭╭▟", "╰╰▜"]
}

test "an honest day has an evening too, and N starts the next" {
  var player = Player.new(App.new(seed))
  player.sit_out_the_day()
  player.press("\r")
  expect player.screen().contains("Empty Paws") and player.screen().contains("never suspected")
  player.press(each("n", "N"))
  expect player.app.seed == 24 and player.screen().contains("The market opens.")
}

test "a relaxed clock runs at half speed" {
  var player = Player.new(App.new(seed, :relaxed))
  player.press("\r")
  at_start = player.time_left()
  player.wait(2s)
  expect player.time_left() == at_start - 1s
}

test "the game pauses while the terminal is too small, and is centered in a large one" {
  var player = raiding()
  at_start = player.time_left()
  player.session.resize(each((79, 24), (80, 23), (10, 3)))
  expect player.screen().starts_with("Paused.")
  player.press(down)
  player.wait(20s)
  expect player.time_left() == at_start and player.app.today.monkey is none

  player.session.resize((100, 30))
  expect player.screen().lines()[3].starts_with("           Stash 0")
  player.wait(1s)
  expect player.time_left() == at_start - 1s
}

test "a chef who comes first buys two from the nearest bunch" {
  var player = Player.new(App.new(27))
  player.press("\r")
  screen = player.screen()
  expect screen.contains("The chef bought two from the outer top left pile.")
  expect screen.contains("Stall 67  Sold 2 ") and player.app.today.stall.piles[0].left == 1
}

// Presses the keys at the first customer of a day whose second is the chef, and then brings him.
fn meeting_the_chef(number: u32, keys: Str, doubts: Int, pace: Pace = :brisk) -> Player {
  var player = Player.new(App.new(number, pace))
  player.press("\r{keys}")
  player.finish_raid()
  player.press("\r")
  expect player.screen().contains("A chef: ") and player.app.today.seller.doubts.size == doubts
  player
}

// The bananas on the left and the right of a bunch.
fn Player.bunch(self, id: Int) -> (Int, Int) {
  (@app.today.stall.piles[id].left, @app.today.stall.piles[id].right)
}

test "the chef gets a fuller bunch than the nearest" {
  var player = meeting_the_chef(55, "", doubts: 0)
  expect player.screen().contains("The chef bought two from the inner top left pile.")
  expect player.screen().contains("Stall 67  Sold 3 ") and player.bunch(1) == (1, 3)
}

test "the chef gets a bunch from the far end of her shelf" {
  var player = meeting_the_chef(55, "{down}{left}a{right}{right}a ", doubts: 2)
  expect player.screen().contains("The chef bought two from the outer top right pile.")
  expect player.screen().contains("Stash 2  In hand 0  Stall 65  Sold 3 ")
  expect player.bunch(3) == (1, 3)
}

test "both sides of a bunch count for the chef" {
  var player = meeting_the_chef(125, "{down}{left}d{right}{right}d{right}d ", doubts: 3)
  expect player.screen().contains("The chef bought two from the outer top right pile.")
  expect player.screen().contains("Stash 3  In hand 0  Stall 63  Sold 3 ")
  expect player.bunch(3) == (3, 0)
}

test "the heap doesn't count for the chef" {
  var player = meeting_the_chef(3, "{down}{down}{left}{left}s ", doubts: 1)
  expect player.screen().contains("The chef bought two from the outer bottom left pile.")
  expect player.screen().contains("Stash 1  In hand 0  Stall 64  Sold 3 ")
  expect player.bunch(4) == (1, 3)
}

test "the chef buys just one if his bunch has only one on her side" {
  keys = "{down}{left}aa{left}a {down}{right}aa{right}aa "
  var player = meeting_the_chef(55, keys, doubts: 4)
  expect player.screen().contains("The chef bought one from the outer top left pile.")
  expect player.screen().contains("Stash 7  In hand 0  Stall 61  Sold 2 ")
  expect player.bunch(0) == (0, 3)
}

test "a chef who's offered nothing still holds her for his whole time" {
  keys = "{down}{left}aaa {down}{left}{left}aa {down}{right}aaa {down}{right}{right}aaa "
  var player = meeting_the_chef(55, keys, doubts: 4, pace: :relaxed)
  expect player.screen().contains("The chef bought nothing.")
  expect player.screen().contains("Stash 11  In hand 0  Stall 58  Sold 1 ")
  player.wait(15900ms)
  expect player.app.today.phase is :distracted(_)
  player.wait(100ms)
  expect player.app.today.phase is :watching(_)
}

test "a theft that she never saw doesn't change the chef's bunch" {
  var player = meeting_the_chef(55, "{down}{left}ddd ", doubts: 0)
  expect player.screen().contains("The chef bought two from the inner top left pile.")
  expect player.bunch(1) == (1, 0)
}

test "the chef's sale is reported beside the warning about the red" {
  var player = meeting_the_chef(125, "{down}{left}a {down}{down}{left}a ", doubts: 0)
  expect player.screen().contains("Stash 2  In hand 0  Stall 64  Sold 3 ") and player.marks() != []
  expect player.advice()
    == "The chef bought two from the outer top right pile. She'll notice what's red."
}

type Input = key(KeyChoice) | run_out_the_clock | resize(u8, u8)
type KeyChoice = Int where 0 <= it < game_keys.size

const game_keys = [up, down, down, left, right, "a", "s", "d", "w", "e", "r", " ", "\r", "\r", "n"]

test "any keys at any size leave a screen to draw" (inputs: List<Input>) {
  var player = raiding()
  for input in inputs.first_items(60) {
    match input {
      :key(choice) => player.press(game_keys[choice])
      :run_out_the_clock => player.app.pass_time(1m)
      :resize(columns, rows) => {
        player.session.resize((columns, rows))
        _ = player.screen()
        player.session.resize((80, 24))
      }
    }

    expect player.screen().contains("Esc quit")
  }
}

// Plucks the side of a bunch that faces her.
fn Player.leave_a_gap(edit self, id: Int) {
  pluck = Action.trick(:take_from(:bunch(@app.today.seller.corner.side)))
  for action in way_to(Spot.of(id)) + [pluck, :dive] { @app.act(action) }
}

test "the market shows the weekday, the larder and how many more have to be stashed" {
  var player = playing(week_of([20]))
  expect player.sign() == "Tuesday, week 23 · Larder 5 · 15 more needed tonight"
  player.press("\r")
  player.stash(4)
  player.press("{down}{down}{left}a")
  expect player.sign() == "Tuesday, week 23 · Larder 5 · 11 more needed tonight"
  player.press(" ")
  player.stash(each(10, 11))
  expect player.sign() == "Tuesday, week 23 · Larder 5 · No more needed tonight"
}

test "a monkey that's caught can still feed the troop, and no key or wait feeds it twice" {
  var player = playing(week_of([27]))
  player.press("\r")
  player.stash(17)
  player.press("{down}{down}{left}ad{right}")
  player.finish_raid()
  expect player.sign() == "Tuesday, week 23 · Larder 12 · No more needed tonight"
  player.press("n")
  for key in ["\r", right, left, "\r"] {
    player.press(key)
    player.app.pass_time(1m)
    screen = player.screen()
    expect screen.contains("Tuesday's haul: 9 bananas")
    expect screen.lines()[4].trim() == "The troop eats 20 of the 20 that it needs."
    expect screen.contains("Supper: 12 in the larder + 9 hauled - 20 eaten = 1 left.")
  }

  player.press("n")
  expect player.sign() == "Wednesday, week 23 · Larder 1 · 24 more needed tonight"
}

test "a day that lasts until closing time has one supper too" {
  var player = playing(week_of([40]))
  player.sit_out_the_day()
  player.press("\r")
  player.wait(5s)
  expect player.screen().contains("Supper: 25 in the larder + 0 hauled - 20 eaten = 5 left.")
}

test "the chef is as fussy in a week" {
  var player = playing(week_of([20], 26))
  player.press("\r")
  expect player.screen().contains("The chef bought two from the outer top left pile.")
  expect player.screen().contains("Stall 67  Sold 2 ")
}

test "the odds show yesterday's doubts, and no older ones" {
  var week = Week.new(22, :brisk)
  week.finish_day(Outcome {
    haul: 40,
    caught: none,
    doubts: [:upper_left, :upper_left, :lower_right],
  })

  var player = playing(week)
  expect player.odds() == [43, 14, 14, 29] and player.screen().contains("Doubts ·····")
  player.press("\r")
  player.leave_a_gap(2)
  player.finish_raid()
  expect player.odds() == [33, 33, 11, 22]
  player.sit_out_the_day()
  player.press("\rn")
  expect player.odds() == [20, 40, 20, 20]
}

test "her patience and the meter shorten as the week goes on" {
  (finished, doubts, meter, is_caught) = each(
    (0, 5, "?????", true),
    (1, 4, "????·", false),
    (2, 4, "????", true),
    (3, 3, "???·", false),
    (4, 2, "??·", false),
    (4, 3, "???", true),
    (4, 5, "???", true),
  )
  var player = playing(week_of(List.filled(finished, 30), u32(seed - finished)))
  player.press("\r")
  for id in [0, 1, 2, 4, 5].first_items(doubts) { player.leave_a_gap(id) }
  player.finish_raid()
  screen = player.screen()
  expect screen.lines()[0].trim().ends_with("Doubts {meter}")
    and screen.contains("THIEF!") == is_caught
}

test "five full suppers win the week" {
  var player = playing(week_of([]))
  for (haul, larder) in [(20, 5), (22, 7), (25, 7), (28, 5)] {
    player.bring_home(haul)
    expect player.screen().contains("= {larder} left.")
      and not player.screen().contains("The week is")
    player.press("n")
  }

  player.bring_home(30)
  expect player.screen().contains("The troop eats 35 of the 35 that it needs. The week is won!")
  player.press("n")
  expect player.screen().contains("Week 23 is won!")
  expect player.screen().contains("5 full suppers, and a total haul of 125")
}

fn Player.summary_rows(edit self) -> List<Text> {
  @screen().lines()[10..15].map(line => line.words().list().join(" "))
}

test "a week that's lost on Monday has its summary, and then week S+5 starts afresh" {
  var player = playing(Week.new(23, :relaxed))
  player.press("\r{pluck_every_bunch}")
  player.wait(12s)
  expect player.screen().contains("the outer top left pile") and player.screen().contains("1 of 5")
  player.press("\r")
  screen = player.screen()
  expect screen.contains("customer 1 of 10")
  expect screen.contains("53 on the stall + 9 sold + 8 in the stash = 70.")
  expect screen.contains("The troop eats 8 of the 15 that it needs. The week is lost.")

  player.press("n\r")
  expect player.screen().contains("Week 23 is lost.")
  expect player.screen().contains("0 full suppers, and a total haul of 8")
  expect player.summary_rows()[0] == "Monday 8 8 of 15 Caught by her doubts"

  player.press("N")
  expect player.sign() == "Monday, week 28 · Larder 0 · 15 more needed tonight"
  expect player.odds() == [25, 25, 25, 25] and player.app.pace is :relaxed
}

test "the summary has each day's haul, supper and catch" {
  var player = playing(week_of([20, 22], 4294967293))
  player.bring_home(3)
  player.press("n")
  expect player.summary_rows() == [
    "Monday 20 15 of 15 Got away",
    "Tuesday 22 20 of 20 Got away",
    "Wednesday 3 10 of 25 Caught in the open",
    "Thursday Not played",
    "Friday Not played",
  ]
  player.press("n")
  expect player.sign().starts_with("Monday, week 2 ")
}

test "during a week's day Esc asks first, and Y quits" {
  var player = playing(week_of([]))
  player.press(each("", "\r"))
  player.session.resize(each((80, 24), (60, 10), (20, 3)))
  player.press("\x1b")
  expect player.screen().contains("Really quit?") and not player.session.has_quit()
  player.press(each("y", "Y"))
  expect player.session.has_quit()
}

test "any other key only dismisses the question" {
  var player = playing(week_of([]))
  player.press(each("", "\r{down}{left}a{down}a"))
  if each(false, true) { player.app.pass_time(1m) }
  before = player.screen()
  player.press("\x1b")
  player.press(each("\x1b", "\r", " ", "a", "n", "\t", "\x19", right))
  expect player.screen() == before
  player.press("y")
  expect not player.session.has_quit()
}

test "the clock runs on behind the question" {
  var player = playing(week_of([]))
  player.press("\r{down}")
  player.press("\x1b")
  player.finish_raid()
  expect player.screen().contains("THIEF!") and player.screen().contains("Really quit?")
}

test "Esc quits a week's title screen, evening and summary at once" {
  var player = playing(week_of([]))
  player.bring_home(0)
  match each(0, 1, 2) {
    0 => player.app = App.of_week(week_of([]))
    1 => player.press("n")
    else => {}
  }

  player.press("\x1b")
  expect player.session.has_quit()
}

test "the summary shows the best week so far, which may be its own" {
  var player = playing(Week.new(23, :relaxed))
  for (haul, best_haul, best_week) in [(5, 5, 23), (3, 5, 23), (5, 5, 23), (6, 6, 38)] {
    player.bring_home(haul)
    player.press("n")
    expect player.screen().lines()[18].trim()
      == "Best relaxed week: 0 full suppers, and a total haul of {best_haul} (week {best_week})."
    player.press("n")
  }
}

fn saved_in(file: Path) -> save.Save { save.load(file) else panic("nothing was saved") }

// A player who runs the game again, and asks for another week at another pace.
fn resuming(file: Path) -> Player {
  Player.new(App.of_save(saved_in(file), Week.new(7, :relaxed)), file)
}

test "a week resumes on the morning after its last finished day" {
  var first = playing(week_of([]), "week.sav")
  first.press("\r")
  first.stash(36)
  expect not io.exists("week.sav")
  first.finish_raid()

  var second = resuming("week.sav")
  morning = second.screen()
  expect second.sign() == "Tuesday, week 23 · Larder 3 · 17 more needed tonight"
  expect second.app.pace is :brisk and second.app.today.morning == day.Day.new(24).morning
  first.press("\rn")
  expect morning == first.screen() and second.odds() != [25, 25, 25, 25]
  for _ in 0..3 {
    first.press("\r")
    second.press("\r")
    expect second.screen() == first.screen()
    first.finish_raid()
    second.finish_raid()
  }

  var third = resuming("week.sav")
  expect third.screen() == morning
}

test "a save that fails is on the screen, play goes on, and the next save catches up" {
  var player = playing(week_of([]), "saves/week.sav")
  player.press("\r")
  player.stash(36)
  player.press("\x1b")
  player.finish_raid()
  for key in ["n", "\r", "n"] {
    expect player.screen().contains("The week wasn't saved: no such file or folder.")
    player.press(key)
  }

  expect player.sign().starts_with("Tuesday") and not player.screen().contains("saved")
  player.bring_home(0)
  player.press("n")
  expect player.screen().contains("Week 23 is lost") and player.screen().contains("wasn't saved")

  io.make_folders("saves")
  player.press("n")
  player.bring_home(15)
  expect not player.screen().contains("saved")
  app = resuming("saves/week.sav").app
  expect app.seed == 29 and app.records.best(:brisk)?.total_haul() == 18
}

const another_games_week = "The week wasn't saved: the file has another game's week."

test "a second game leaves the first one's unfinished week in the file, and adds its own best" {
  var first = playing(Week.new(23, :brisk), "week.sav")
  var second = playing(Week.new(5, :relaxed), "week.sav")
  first.bring_home(18)
  second.press("\r{down}")
  second.finish_raid()

  var third = resuming("week.sav")
  expect third.sign() == "Tuesday, week 23 · Larder 3 · 17 more needed tonight"
  expect third.app.records.best(:relaxed)?.seed == 5
  for key in ["\r", "n", "n"] {
    expect second.screen().contains(another_games_week)
    second.press(key)
  }

  expect second.sign().starts_with("Monday, week 10") and not second.screen().contains("saved")
}

fn saved_hauls(file: Path) -> List<Int> {
  saved_in(file).week.days.map(entry => entry.outcome.haul)
}

test "of two games that resume one week, the first to save keeps the file until its week is over" {
  var monday = playing(week_of([]), "week.sav")
  monday.bring_home(18)
  var first = resuming("week.sav"), second = resuming("week.sav")
  first.bring_home(20)
  second.bring_home(22)
  expect second.screen().contains(another_games_week) and saved_hauls("week.sav") == [18, 20]

  first.press("n")
  first.bring_home(0)
  expect not first.screen().contains("saved") and saved_hauls("week.sav") == [18, 20, 0]

  second.press("n")
  second.bring_home(21)
  expect not second.screen().contains("saved") and saved_hauls("week.sav") == [18, 22, 21]
  expect second.app.records.best(:brisk) == first.app.week
}

// One of the games that share a file, and the week that it loaded or last saved.
type Sharer { player: Player, own: Week? }

// Starts a game as main does.
fn sharing(file: Path, fresh: Week) -> Sharer {
  saved = save.load(file) else return Sharer { player: playing(fresh, file), own: none }
  Sharer { player: Player.new(App.of_save(saved, fresh), file), own: saved.week }
}

// A game finishes a day with a haul, or quits and is started again with other options.
data Turn { game: Game, deed: Deed }
type Game = Int where 0 <= it < 3
type Deed = starve | eat | feast | restart(is_relaxed: Bool)

test "however three games take turns at one file, each replaces only its own week or a finished one" (
  turns: [Turn; 16],
) {
  file: Path = "week.sav"
  var games = List.filled_by(3, at => sharing(file, week_of([], u32(23 + at / 2))))
  var best = records.Records.new()
  for turn in turns {
    edit game = games[turn.game]
    haul = match turn.deed {
      :starve => turn.game
      :eat => 20
      :feast => 30
      :restart(is_relaxed) => {
        game = sharing(file, week_of([], 23, if is_relaxed { :relaxed } else { :brisk }))
        continue
      }
    }

    before = save.load(file)?.week
    game.player.bring_home(haul)
    week = game.player.app.week else panic("it plays a week")
    best.consider(week)

    if before is some(theirs) and not theirs.is_over() and theirs != game.own {
      expect saved_in(file) == save.Save { week: theirs, records: best }
      expect game.player.screen().contains(another_games_week)
    } else {
      expect saved_in(file) == save.Save { week, records: best }
      expect not game.player.screen().contains("saved")
      game.own = week
    }

    expect game.player.app.records == best
    game.player.press(if week.is_over() { "nn" } else { "n" })
  }
}
