# Notes

## Open questions
SPEC.md is a brief, so these are decided here, and the owner may want them otherwise.
- **Does one noticed difference end the day?** No. Each is a doubt that makes its corner suspicious, and the fifth gives the monkey away. Being seen on the stall does so at once.
- **What is "the last look" when she moves about?** She remembers each thing as she last saw it, from whichever corner. She built the display herself, so in the morning she knows all of it.
- **What does being caught cost?** The day ends, and she recovers what's in hand and half the stash. She sells those off as bruised, so they count as sold.

## Rules that must always hold
1. Every banana is on the stall, sold, in hand or in the stash, and the total never changes.
2. She never notices what she can't see from where she stands.
3. She notices every visible difference from her memory, and never one that isn't there. Her own sales don't count against me.
4. When I'm caught, the game marks what gave me away, and it's something that she really saw.
5. The more suspicious a corner is, the more often she checks it, and no corner is ever safe from a check.
6. I can touch the stall only while her back is turned, and she doesn't look before the clock runs out.
