# Nothing Missing Here

This is a game for the terminal, in which you're a monkey at a fruit stall. Whenever a customer distracts the seller, you have a few seconds to steal her bananas and make the stall look the way that she remembers it. That time is called a raid. After ten customers you get your haul, and a picture of the stall before and after.

    stet build
    tmp/main                # a new day
    tmp/main --seed 23      # the same day every time
    tmp/main --relaxed      # the clock runs at half speed
    tmp/main --week         # five days that can be won or lost
    tmp/main --week --save week.sav

It needs a terminal of 80 by 24 or more, and 256 colors to show the light. With 16 colors the light doesn't show, but hidden piles still say so on their planks.

## Your first raid
Run `tmp/main --seed 23 --relaxed`. Read these steps first, since you have 12 seconds for steps 3 to 7.
1. Press **Enter** to leave the title screen. The market opens, and waits for you.
2. Press **Enter** again. The postman keeps her at the top left corner, and the clock starts.
3. Press **↓** to drop from the awning onto the scales.
4. Press **←** to step onto the nearest pile.
5. Press **A** to pluck a banana from the left of its bunch. The gap faces her, so it turns red.
6. Press **W** to turn the bunch round. The gap now faces away from her, and the red goes.
7. Press **Space** to dive under the awning. The top line says `Stash 1`.
8. Wait for the clock to run out. She turns round, looks, and says "Nothing missing here."

Enter then brings the next customer. The gap is still there, so turn the bunch again if she goes to the top right.

## Keys
| Key | What it does |
|-|-|
| Enter | Brings the next customer, which starts the clock |
| Arrows | ↓ drops you onto the stall, and then they move you. After a look, ← and → step through what she noticed |
| A, D | Pluck a banana from the left or the right of a bunch |
| S | Scoops one from under the bunch, so that the pile sinks |
| W | Turns the bunch round |
| E | Fetches a lime at the crate, or props a pile up with one |
| R | Puts a banana back, or a lime at the crate |
| Space | Dives under the awning from anywhere, and stashes your bananas |
| N | In the evening, brings the next day or the week's summary, and after that the next week |
| Esc | Quits. During a week's day it asks first, and Y quits |

You have four paws, and can go down again as often as the clock allows.

## What she sees
She built the display, so in the morning she knows all of it. Each customer draws her to one of the four corners, and she looks from there when the clock runs out.
- She can't see the corner diagonally across from her, or a pile that's behind a taller one.
- Of the other piles, she sees the height, and the side of the bunch that faces her.
- She sees limes in the pile at her elbow, and in a pile that has no loose banana left to cover them.
- She sees you at any pile that she can see, and always on the scales or the crate.
- She does notice a pile that has sunk out of sight, and guesses that it's one layer too low to see. Until she has seen it again, only finding it taller than her guess is another doubt about its height.

The places that she can see are lit, and the rest are in shadow. Fruit that she would notice is red, and a banana that she remembers on a bunch but that is gone is an outline. You don't turn red during a raid, even where she'd see you. When nothing is red, the line under the customer's remark says whether she would.

## Doubts, and being caught
Each difference that she notices is a doubt, and makes her likelier to go to its corner. She draws her next corner by lots. Each corner has one, and two more for each of today's doubts about it. The odds are shown beside the corners.

You're caught if she sees you, or at her fifth doubt (or sooner, late in a week). That ends the day, and the game marks what gave you away. If she saw you, that's you, and otherwise it's the difference that looked largest to her. She takes back the bananas that you hold and half of your stash, rounded down.

## What she sells
As a customer arrives, she sells one banana from the corner that she last looked from. It comes off the nearest bunch there that shows her one, and if neither does, she sells none.

But the chef wants her best bunch, so get to it before he does. She picks the fullest one that she can find on the shelf that she last looked from, and sells him two off the side that faces her.
- Both sides of a bunch count, and the heap doesn't. She counts the far side as she remembers it.
- Of equally full bunches, she picks the nearest.
- She passes over a bunch that's behind a taller pile, or has no banana on her side.
- If her pick has only one on her side, he buys just that. If she has nothing to offer, he buys nothing, and still holds her for his 8 seconds.

## A week
With `--week` you have a troop to feed from Monday to Friday. Week S has the stalls and customers of days S to S+4. At the look that ends each day, its haul goes into the larder, the troop eats, and the rest keeps. One short supper loses the week, and five full ones win it. Being caught ends only that day.

| | Monday | Tuesday | Wednesday | Thursday | Friday |
|-|-|-|-|-|-|
| The troop eats | 15 | 20 | 25 | 30 | 35 |
| The doubt that catches you | 5th | 5th | 4th | 4th | 3rd |

Each of yesterday's doubts gives its corner one more lot, which is half of what today's give. Your best week at each pace is the finished one with the most full suppers, and then the largest total haul.

`--save FILE` saves at the look that ends each day. An unfinished week resumes on its next morning, with its own number and pace. The file also keeps your best weeks. If it can't be read or isn't a possible save, the game leaves it alone and exits with 1.

Two games can share a file, but it holds only one week. While that's another game's unfinished week, the screen says that yours wasn't saved, and you play on. The file gets the best weeks of both.

## What's proved
`stet prove` shows that these hold for every way of playing. The proofs stop at the game's state. They cover which differences are chosen to be red, but nothing that's drawn or worded, and they assume that the random and JSON libraries do what they claim.

**The fruit**
- Every banana is on the stall, sold, in hand or in the stash, and the total never changes. No lime is made or lost either.
- Each customer gets just the sale that's described above. It counts as sold, and nothing else on the stall changes.

**The seller**
- Every raid ends with a look, in which she notices exactly the visible differences from her memory. Each is one doubt.
- She starts the day knowing the whole stall. After that she learns only what a look shows her, and the count on her side of a bunch that she sells from. Her own sale never creates a difference.
- She guesses a sunken pile's height as described above, and learning that it's lower still only corrects her memory.
- She doubts a pile for sinking or growing only if it really has, since she last saw it or changed her mind about its height.
- What she can't see makes no difference. Two stalls that look the same from her corner get the same verdict and the same sale, leave her with the same memory and doubts, and send her on to the same corner.
- Every raid begins with a fresh draw for her corner, among just the lots that are described above.

**The monkey**
- You can't touch the stall while she's watching.
- Each raid has its customer's whole time, and your moves take none of it. She looks when it runs out, and no sooner.
- A trick reaches only the pile where you stand, and one that's refused changes nothing. With a paw free, you can take any banana from that pile.
- R never makes a side of a bunch fuller, or a heap taller, than she remembers it.
- A paw gets a lime only from the pile where you stand, or by E at the crate. A dive always works, and you keep your limes.
- A look catches you just when she can see you, or it brings her doubts to that day's limit. What gives you away and what you lose are as described above.
- If you aren't caught, you lose nothing, and the day lasts until the tenth customer has gone.

**A week**
- The hauls of the finished days equal what the troop has eaten plus the larder, and each day is counted once.
- The troop eats its supper or else all that there is. The week is over just when a supper is short or five have been eaten.
- Each morning is the fresh day with the next number, with that weekday's limit and just yesterday's doubts. It depends on what she noticed, and not on what was stolen.
- When a finished week is compared with the best at its pace, it wins just if it has more full suppers, or as many and a larger haul.

**Saving**
- If the game accepts the save of an unfinished week, the next morning starts exactly as if you'd never quit, whichever week and pace you ask for.
- Given what the file holds, a save keeps an unfinished week that isn't the game's own, and replaces any other. Either way, it keeps a best week at each pace that neither the file's nor the game's beats.

## What's only tested
`stet test --scripts` checks the rest on examples and on random play.
- **The screen.** Whole days of random keys check the numbers, the fruit, the marks, the light, the odds and the planks. They check that each sale is reported, and that the screen says that it all looks right only when a look would bring no doubt and no catch. Examples check the other words, and the first raid above.
- **The keys and the clock.** Tests check which key does what, and the rest of what each trick does. They check that the clock keeps to real time at either pace, and pauses in a small terminal.
- **Chance and ties.** They check that her visits really follow the odds, that each customer comes once, and which of two equal differences gives you away. They check that `--seed` chooses the day or the week, and that without it the day is random.
- **The best week.** They check that the game compares every week as it ends, and carries the best from week to week.
- **The save file.** They check when it's written, that it's written and read correctly, that the game accepts its own saves, and which files it refuses. They check that a failure, a crash or a power cut leaves the previous save whole.
- **Sharing a file.** They check that a game knows which week is its own, and that games take turns at the file and keep each other's weeks in it.
- **The balance.** A scripted monkey that covers up at two keys a second gets through the day, and one that only grabs doesn't. How hard a week is to win isn't tested.

Indexes and arithmetic that aren't proved safe are checked at run time.
