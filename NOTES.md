# Notes

## Open questions
There are none.

## Rules that must always hold
1. Every banana is on the stall, sold, in hand or in the stash, and the total never changes.
2. She never notices what she can't see from where she stands. Two stalls that look the same from her corner get the same verdict, and leave her with the same memory.
3. She notices every visible difference from her memory, and never one that isn't there. So she says that a pile has sunk or grown only if it really has, since she last saw it or changed her mind about its height. A pile that's lower than she guessed isn't a difference, and neither is her own sale.
4. When the monkey is caught, the game marks what gave it away, and it's something that she really saw.
5. The more suspicious a corner is, the more often she checks it, and no corner is ever safe from a check. One of yesterday's doubts counts half as much as one of today's.
6. The monkey can touch the stall only while her back is turned, and she doesn't look before the clock runs out.
7. The hauls of a week's finished days always equal what the troop has eaten plus the larder. No day counts twice.
8. A resumed week plays exactly as it would have from that morning if the player had never quit.
9. Only what she noticed follows her into tomorrow. A theft that she never saw changes nothing that she does.
10. The chef buys two bananas at most, from one bunch. Every other customer gets just the sale of one that README.md describes. Each banana counts as sold.
11. Saving never erases another game's unfinished week, or anyone's best week.
12. The screen never says that it all looks right when a look at that moment would bring a doubt or catch the monkey.

## Other rules that a player would notice
### Customers and sales
- The ten customers come in a random order, and each holds her for a time of their own, from 5 to 11 seconds. The screen warns for the last 2.
- Her next corner is drawn only when Enter brings the customer, and may be the same one.
- Every sale comes off the side of a bunch that faces her. The chef can get a bunch that's been robbed from behind, since a sale can't depend on what she can't see (rules 2 and 9).

### Her memory
- She remembers each thing as she last saw it, from whichever corner.
- One noticed difference is one doubt whatever its size, and doubts last all day. She then remembers the thing as it now is, so putting it right is a new difference.
- If she has guessed a pile's height and learns that it's lower still, by seeing it or by not seeing it behind a lower pile, she corrects her memory with no doubt and no red. R, the evening's "She believes in" and the plank all go by her latest guess, so a hidden pile that's lower than that says "sunk, unseen".
- Away from her elbow, she misses a banana that's put on a heap that she saw was all limes, since she compares limes only where she can count them.

### The monkey
- The crate has nine limes, and she doesn't count them. There A, S and D change nothing, and the line points to E. The monkey keeps its limes when it dives, so only R at the crate or E at a pile frees those paws.
- A heap is at most three layers high. S takes its bananas first, and then its limes.
- R puts a banana where she remembers more: on her side of the bunch, or else in the heap (in place of a lime, if the heap is tall enough but has fewer bananas than she believes), or else on the far side. If nothing's missing there, it's refused.
- A monkey at a pile that she can't see isn't seen either. Its bananas go to the stash, unless that look brings the doubt that catches it.
- She sells off what she recovers from a caught monkey as bruised, so it counts as sold.
- Of differences that look equally large to her, the giveaway is the first in reading order.

### The screen
- While the monkey is under the awning, the line under the customer's remark says how many were bought and from which pile, or that the chef bought nothing. If anything is red, it warns of that too.
- While the monkey is on the stall and fruit is red, that line warns only about the red. With no red, it says that the fruit looks right but she'd see the monkey, or else that it all looks right. The reason for a refused key takes its place, and the warning for the last 2 seconds takes the place of both.
- After a look, ← and → take the giveaway first, and the rest of what she noticed in reading order. They stop at each end, and move neither the pointer nor the red.
- The game pauses while the terminal is smaller than 80 by 24.
- In the evening, the picture replays the day, and ← and → step through it. After a single day, N starts the one with the next number, and day 0 follows day 4294967295.

### A week
- The larder starts empty, and being caught never touches it. If it holds too little for a supper, the troop eats it all.
- The market shows the larder as it was that morning, even after the last look. Bananas in hand don't count toward tonight until they're stashed.
- The meter of doubts starts each day empty. Yesterday's doubts include all from its last look, and draw her all day. Older ones don't, and Monday has none.
- N at the summary starts week S+5 afresh, at the same pace. After a resumed week that's the resumed week's pace, whatever the options say.
- Esc asks first whenever a week's market is on the screen, from the morning until Enter brings the evening. On the title screen, in the evening and at the summary it quits at once, even if the week isn't saved.
- When Esc has asked, Ctrl-C and Ctrl-Z still interrupt and suspend the game, and any other key but Y only dismisses the question. The clock runs on, and the question outlasts her look.
- Of two equally good weeks, the earlier is the best. The summary's best counts the week that it sums up. Without `--save`, it's the best since the game was started.

### Saving
- `--save` needs `--week`, and nothing but its file is ever written. With a finished week or no file, the options choose a new week.
- A save is impossible if its suppers break the rules, a haul is more than that day's stall could give, its doubts don't fit its catch, or a best week is unfinished, at the wrong pace or beaten by the saved one. A stall is taken to give all but one of its bananas even if the chef comes first, because he bought only one in older saves. Whether anyone is quick enough for the hauls isn't judged.
- If saving fails, the screen says so until the next morning, and play goes on. The previous save stays whole, and the next save that works catches up. A file that stops being a possible save during play is left untouched, and saving fails.
- A game's own week is just the one, with just the days, that it loaded or last saved, or that it has since failed partway to save. Any other unfinished week in the file is another game's, even if both played alike. Any game may replace a finished week. Either way, the game gets the file's best weeks as the file gets the game's.
