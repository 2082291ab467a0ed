# Nothing Missing Here

You're a monkey. Whenever a customer distracts the fruit seller, you have a few seconds to steal her bananas and make the stall look the way that she remembers it. After ten customers you get your haul, and a picture of the stall before and after.

    stet build
    tmp/main                # a new day
    tmp/main --seed 23      # the same day every time
    tmp/main --relaxed      # the clock runs at half speed

It needs a terminal of 80 by 24 or more, and looks best in 256 colors.

## Keys
| Key | What it does |
|-|-|
| Enter | Brings the next customer, which starts the clock |
| Arrows | ↓ drops you onto the stall, and then they move you |
| A, D | Pluck a banana from the left or the right of a bunch |
| S | Scoops one from under the bunch, so that the pile sinks |
| W | Turns the bunch round |
| E | Fetches a lime at the crate, or props a pile up with one |
| R | Puts a banana back, or a lime at the crate |
| Space | Dives under the awning from anywhere, and stashes your bananas |
| Esc | Quits |

You have four paws, and can go down again as often as the clock allows.

## What she sees
Each customer draws her to one of the four corners, and she looks from there when the clock runs out.
- She can't see the corner diagonally across from her, or a pile that's behind a taller one. She does notice a pile that has sunk out of sight.
- Of the other piles, she sees the height, and the side of the bunch that faces her.
- She sees limes in the pile at her elbow, and in a pile that has no loose banana left to cover them.
- She sees you at any pile that she can see, and always on the scales or the crate.

The places that she can see are lit, and the rest are in shadow. What she would notice is red, and a banana that she remembers on a bunch but that is gone is an outline. Each difference that she notices is a doubt, and makes her likelier to go to its corner. The odds are beside each corner. At the fifth doubt, or if she sees you, the game marks what gave you away, and she takes back the bananas that you hold and half of your stash.

## What's proved
- **Bananas.** Every banana is on the stall, sold, in hand or in the stash, and they always add up to what she set out in the morning. No lime is made or lost either.
- **What she notices.** Every raid ends with a look, in which she notices exactly the differences from her memory that are visible by the rules above. Each is one doubt.
- **What she remembers.** She starts the day knowing the whole stall. After that she learns only what a look shows her, and the count on her side of a bunch that she sells from. If a pile has sunk out of sight, she guesses that it's one layer too low to see, so finding later that it's lower still is another doubt. Her own sale makes nothing wrong that was right.
- **What she can't see makes no difference.** If two stalls look the same from her corner, she notices the same things, names the same giveaway and is left with the same memory and doubts. She also makes the same sale, and goes on to the same corner.
- **Being caught.** A look catches you just when she can see you or it brings her doubts to five. The giveaway is you if she can see you, and otherwise the visible difference that looked largest to her. You lose the bananas that you hold and half of your stash, rounded down, and if you aren't caught you lose nothing.
- **Her next corner.** Every raid begins with a fresh draw, in which each corner has one lot, and two more for each doubt about it.
- **The clock.** You can't touch the stall while she's watching. Each raid starts with its customer's whole time, your moves take none of it, and she looks when it runs out and no sooner. The day lasts until you're caught or the tenth customer has gone.
- **Tricks.** A trick reaches only the pile where you stand, and one that's refused changes nothing. With a paw free, you can take any banana from that pile. R never makes a bunch fuller or a heap taller than she remembers. A dive always works, and you keep your limes.

The proofs stop at the game's state, and assume that the random library does what it claims. They cover which differences are chosen to be red, but nothing that's drawn or worded.

## What's only tested
- Everything on the screen. Whole days of random keys check that the numbers add up, that the fruit drawn is the fruit that's there, where the marks, the light and the odds go, and what the planks say.
- That the game's clock keeps to real time, at either pace, and pauses in a small terminal.
- Which key does what, and the rest of what each trick does.
- That her visits really follow the odds, and that each customer comes once.
- That `--seed` chooses the day, and that without it the day is random.
- Which of two equal differences is the giveaway.
- The balance: a scripted monkey that covers up at two keys a second gets through the day, and one that only grabs doesn't.

Indexes and arithmetic that aren't proved safe are checked at run time.
