# Nothing Missing Here

You're a monkey. Whenever a customer distracts the fruit seller, you have a few seconds to steal her bananas and make the stall look the way that she remembers it. After ten customers you get your haul, and a picture of the stall before and after.

    stet build
    tmp/main                # a new day
    tmp/main --seed 23      # the same day every time
    tmp/main --relaxed      # the clock runs at half speed
    tmp/main --week         # five days that can be won or lost
    tmp/main --week --save week.sav

It needs a terminal of 80 by 24 or more, and 256 colors to show the light. With 16 colors the light doesn't show. Hidden piles still say so on their planks.

## Keys
| Key | What it does |
|-|-|
| Enter | Brings the next customer, which starts the clock |
| Arrows | ↓ drops you onto the stall, and then they move you. After a look, ← and → step through what she noticed |
| A, D | Pluck a banana from the left or the right of a bunch |
| S | Scoops one from under the bunch, so that the pile sinks |
| W | Turns the bunch round |
| E | Fetches a lime at the crate, or props a pile up with one |
| R | Puts a banana back, or a lime at the crate |
| Space | Dives under the awning from anywhere, and stashes your bananas |
| N | In the evening, brings the next day or the week's summary, and after that the next week |
| Esc | Quits. During a week's day it asks first, and Y quits |

You have four paws, and can go down again as often as the clock allows.

## What she sees
Each customer draws her to one of the four corners, and she looks from there when the clock runs out.
- She can't see the corner diagonally across from her, or a pile that's behind a taller one. She does notice a pile that has sunk out of sight, and guesses that it's one layer too low to see. Until she has seen it again, only finding it taller than her guess is another doubt about its height.
- Of the other piles, she sees the height, and the side of the bunch that faces her.
- She sees limes in the pile at her elbow, and in a pile that has no loose banana left to cover them.
- She sees you at any pile that she can see, and always on the scales or the crate.

The places that she can see are lit, and the rest are in shadow. Fruit that she would notice is red, and a banana that she remembers on a bunch but that is gone is an outline. You don't turn red during a raid, even where she'd see you. When nothing is red, the line under the customer's remark says whether she would.

Each difference that she notices is a doubt, and makes her likelier to go to its corner. The odds are beside each corner. At the fifth doubt (or sooner, late in a week), or if she sees you, the game marks what gave you away, and she takes back the bananas that you hold and half of your stash.

## The chef
As a customer arrives, she sells one banana from the corner that she last looked from. But the chef wants her best bunch, so get to it before he does. She picks the fullest one that she can find on the shelf that she last looked from, and sells him two off the side that faces her.
- Both sides of a bunch count, and the heap doesn't. She counts the far side as she remembers it.
- Of equally full bunches, she picks the nearest.
- She passes over a bunch that's behind a taller pile, or has no banana on her side.
- If her pick has only one on her side, he buys just that. If she has nothing to offer, he buys nothing, and still holds her for his 8 seconds.

## A week
With `--week` you have a troop to feed from Monday to Friday. Week S has the stalls and customers of days S to S+4. Each day's haul goes into the larder, the troop eats, and the rest keeps. One short supper loses the week, and five full ones win it. Being caught ends only that day.

| | Monday | Tuesday | Wednesday | Thursday | Friday |
|-|-|-|-|-|-|
| The troop eats | 15 | 20 | 25 | 30 | 35 |
| The doubt that catches you | 5th | 5th | 4th | 4th | 3rd |

Yesterday's doubts draw her to their corners too, half as strongly as today's.

`--save FILE` saves at the look that ends each day. An unfinished week resumes on its next morning, with its own number and pace. The file also keeps your best week at each pace. If it can't be read or isn't a possible save, the game leaves it alone and exits with 1.

Two games can share a file, but it holds only one week. While that's another game's unfinished week, the screen says that yours wasn't saved, and you play on. The file gets the best weeks of both.

## What's proved
A raid is the time that one customer keeps her back turned.
- **Bananas.** Every banana is on the stall, sold, in hand or in the stash, and they always add up to what she set out in the morning. No lime is made or lost either.
- **Sales.** The chef gets just the sale that's described above: two bananas at most, from one bunch. Everyone else gets one, from the corner that she last looked from. It comes off the nearest bunch there that shows her a banana, and if neither does, she sells none. Each banana counts as sold, and nothing else on the stall changes.
- **What she notices.** Every raid ends with a look, in which she notices exactly the differences from her memory that are visible by the rules above. Each is one doubt.
- **What she remembers.** She starts the day knowing the whole stall. After that she learns only what a look shows her, and the count on her side of a bunch that she sells from. If a pile has sunk out of sight, she guesses that it's one layer too low to see, and learning later that it's lower still only corrects her memory. Her own sale never creates a difference.
- **Sunk or grown.** She finds a pile lower or taller than she expected, and doubts it, only if it really has sunk or grown since she last saw it or changed her mind about its height. The words that she puts it in are only tested.
- **What she can't see makes no difference.** If two stalls look the same from her corner, she notices the same things, catches you for the same reason if at all, and is left with the same memory and doubts. She also makes the same sale, and goes on to the same corner.
- **Being caught.** A look catches you just when she can see you or it brings her doubts to that day's limit. If she can see you, that's what gives you away. Otherwise it's the visible difference that looked largest to her. You lose the bananas that you hold and half of your stash, rounded down, and if you aren't caught you lose nothing.
- **Her next corner.** Every raid begins with a fresh lottery for her corner. Each corner has one ticket, two more for each of today's doubts about it, and one more for each of yesterday's.
- **The clock.** You can't touch the stall while she's watching. Each raid starts with its customer's whole time, your moves take none of it, and she looks when it runs out and no sooner. The day lasts until you're caught or the tenth customer has gone.
- **Tricks.** A trick reaches only the pile where you stand, and one that's refused changes nothing. With a paw free, you can take any banana from that pile. R never makes a side of a bunch fuller, or a heap taller, than she remembers it. A paw gets a lime only from the pile where you stand, or by E at the crate. A dive always works, and you keep your limes.
- **Suppers.** The hauls of a week's finished days equal what the troop has eaten plus the larder. A day is counted once, at the look that ends it. The troop eats its supper or else all that there is, and the week is over just when a supper is short or five have been eaten.
- **Each morning of a week** is the fresh day with the next number, with that weekday's limit and just yesterday's doubts. As long as the week goes on, that morning depends on what she noticed, and not on what was stolen.
- **Resuming.** If the game accepts the save of an unfinished week, it starts the next morning exactly as if you'd never quit, whichever week and pace you ask for. It's only tested that the game writes and reads the file correctly, and accepts every save of its own.
- **Sharing a file.** Given what the file holds, a save keeps an unfinished week that isn't the game's own, and replaces any other. Either way, it keeps a best week at each pace that neither the file's nor the game's beats. It's only tested that a game knows which week is its own, and that two games take turns at the file.
- **The best week.** A finished week beats the best at its own pace just when it has more full suppers, or as many and a larger haul. It's only tested that the game compares every week as it ends, and carries the best from week to week.

The proofs stop at the game's state, and assume that the random and JSON libraries do what they claim. They cover which differences are chosen to be red, but nothing that's drawn or worded.

## What's only tested
- Everything on the screen. Whole days of random keys check that the numbers add up, that the fruit drawn is the fruit that's there, where the marks, the light and the odds go, and what the planks say. They also check that the screen says that it all looks right only when a look would bring no doubt and no catch, and that it reports each sale while you're under the awning.
- That the game's clock keeps to real time, at either pace, and pauses in a small terminal.
- Which key does what, and the rest of what each trick does.
- That her visits really follow the odds, and that each customer comes once.
- That `--seed` chooses the day or the week, and that without it the day is random.
- Saving: when it happens, which files are refused, that a failure, a crash or a power cut leaves the previous save whole, and that games which share a file keep each other's unfinished and best weeks in it.
- Which of two equal differences gives you away.
- The balance: a scripted monkey that covers up at two keys a second gets through the day, and one that only grabs doesn't. How hard a week is to win isn't tested.

Indexes and arithmetic that aren't proved safe are checked at run time.
