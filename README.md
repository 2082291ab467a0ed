# Nothing Missing Here

You're a monkey. Whenever a customer distracts the fruit seller, you have a few seconds to steal her bananas and make the stall look the way that she remembers it. After ten customers you get your haul, and a picture of the stall before and after.

    stet build
    tmp/main                # a new day
    tmp/main --seed 23      # the same day every time
    tmp/main --relaxed      # the clock runs at half speed

It needs a terminal of 80 by 24 or more, and looks best in 256 colors.

## Keys
| Key | What it does |
|-|-|
| Enter | Brings the next customer, which starts the clock |
| Arrows | ↓ drops you onto the stall, and then they move you |
| A, D | Pluck a banana from the left or the right of a bunch |
| S | Scoops one from under the bunch, so that the pile sinks |
| W | Turns the bunch round |
| E | Fetches a lime at the crate, or props a pile up with one |
| R | Puts a banana back, or a lime at the crate |
| Space | Dives under the awning from anywhere, and stashes your bananas |
| Esc | Quits |

You have four paws, and can go down again as often as the clock allows.

## What she sees
Each customer draws her to one of the four corners, and she looks from there when the clock runs out.
- She can't see the corner diagonally across from her, or a pile that's behind a taller one. She does notice a pile that has sunk out of sight.
- Of the other piles, she sees the height, and the side of the bunch that faces her.
- She sees limes in the pile at her elbow, and in a pile that has no loose banana left to cover them.

What she would notice is red, and the bananas that she remembers but that are gone are outlines. Each difference that she notices is a doubt, and makes her likelier to go to its corner. The odds are beside each corner. At the fifth doubt, or if she sees you, the game marks what gave you away, and she takes back what you hold and half of your stash.

## What's proved
- Every banana is on the stall, sold, in hand or in the stash, and they always add up to what she set out in the morning.
- She notices exactly the differences from her memory that are visible by the rules above, and never one that isn't there. A look leaves the rest of her memory alone, and her own sale makes nothing wrong that was right.
- A look catches you just when she can see you or it brings her doubts to the limit, and what's named as the giveaway is visible from where she stands.
- Each corner has one lot in the draw for her next corner, and two more for each doubt about it.
- You can't touch the stall while she's watching, and she looks when the clock runs out and no sooner.

## What's only tested
What each key and trick does, that the draw among the lots is fair, that no lime is lost, and everything on the screen, including where the marks are drawn. So is the balance: a scripted monkey that covers up at two keys a second gets through the day, and one that only grabs doesn't. Indexes and arithmetic that aren't proved safe are checked at run time.
