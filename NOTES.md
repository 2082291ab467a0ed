# Notes

## Open questions
SPEC.md is a brief, so these are decided here, and the owner may want them otherwise.
- **Does one noticed difference end the day?** No. Each is a doubt that makes its corner suspicious, and the fifth gives the monkey away. Being seen on the stall does so at once.
- **What is "the last look" when she moves about?** She remembers each thing as she last saw it, from whichever corner. She built the display herself, so in the morning she knows all of it.
- **What does being caught cost?** The day ends, and she recovers what's in hand and half the stash. She sells those off as bruised, so they count as sold.
- **Should one sunken pile cost two doubts?** It can. When a pile sinks out of her sight, she takes it to be just one layer too low to see. If she later sees from the other end that it's lower still, that's a second doubt, though nobody has touched it since. It shows in red beforehand. She could instead remember only "lower than the pile in front", which would make emptying such a pile cheaper.
- **Should she notice a banana on a heap that she saw was all limes?** She doesn't, except at her elbow, since she compares limes only where she can count them. She could instead notice that the green has been covered.

## Rules that must always hold
1. Every banana is on the stall, sold, in hand or in the stash, and the total never changes.
2. She never notices what she can't see from where she stands. Two stalls that look the same from her corner get the same verdict, and leave her with the same memory.
3. She notices every visible difference from her memory, and never one that isn't there. Her own sales don't count against me.
4. When I'm caught, the game marks what gave me away, and it's something that she really saw.
5. The more suspicious a corner is, the more often she checks it, and no corner is ever safe from a check.
6. I can touch the stall only while her back is turned, and she doesn't look before the clock runs out.

## Other rules that a player would notice
- Between customers the game waits for Enter. Her next corner is drawn only then, and may be the same one.
- The ten customers come in a random order, and each holds her for a time of their own, from 5 to 11 seconds. The screen warns for the last 2.
- As a customer arrives, she sells one banana from the corner that she last looked from: off the side that faces her, of the nearest bunch in view that has one there. If neither has, she sells none.
- A difference is one doubt whatever its size, and doubts never fade. She then remembers the thing as it now is, so putting it right is a new difference.
- If the last look finds several differences, the one that looks largest to her is the giveaway, and of equals the first in reading order. If she sees the monkey, that is.
- A monkey at a pile that she can't see isn't seen either. Its bananas go to the stash, unless that look brings her fifth doubt.
- When she takes back half of an odd stash, the odd banana stays with the monkey.
- The crate has nine limes, and she doesn't count them. The monkey keeps its limes when it dives, so only R at the crate or E at a pile frees those paws.
- A heap is at most three layers high. S takes its bananas first, and then its limes.
- R puts a banana where she remembers more: on her side of the bunch, or else in the heap (in place of a lime, if the heap is tall enough but has fewer bananas than she believes), or else on the far side. If nothing's missing there, it's refused.
- The game pauses while the terminal is smaller than 80 by 24.
- In the evening, the picture replays the day, ← and → step through it, and N starts the day with the next number. Nothing is saved.
