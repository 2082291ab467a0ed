# Notes

## Open questions
These are decided here, and the owner may want them otherwise.
- **What does the plank say under a hidden pile that's lower than her guess?** "Sunk, unseen", as under any hidden pile that's lower than she thinks. It can't cost another doubt, so "out of sight" might suit it better.
- **Does the line still say that she'd see the monkey while fruit is red?** No, it warns only about the red, and then of her turning round. It never says that anything looks right then.

## Rules that must always hold
1. Every banana is on the stall, sold, in hand or in the stash, and the total never changes.
2. She never notices what she can't see from where she stands. Two stalls that look the same from her corner get the same verdict, and leave her with the same memory.
3. She notices every visible difference from her memory, and never one that isn't there. A pile that's lower than she guessed isn't one. Her own sales don't count against me.
4. When I'm caught, the game marks what gave me away, and it's something that she really saw.
5. The more suspicious a corner is, the more often she checks it, and no corner is ever safe from a check. One of yesterday's doubts counts half as much as one of today's.
6. I can touch the stall only while her back is turned, and she doesn't look before the clock runs out.
7. The hauls of a week's finished days always equal what the troop has eaten plus the larder. No day counts twice.
8. A resumed week plays exactly as it would have from that morning if I'd never quit.
9. Only what she noticed follows her into tomorrow. A theft that she never saw changes nothing that she does.
10. The chef buys two bananas at most, from one bunch, and each counts as sold.
11. Every other customer gets just the usual sale, which is given below.
12. Saving never erases another game's unfinished week, or anyone's best week.
13. She says that a pile has sunk or grown only if it really has, since she last saw it or changed her mind about its height.
14. The screen never says that it all looks right when a look at that moment would bring a doubt or catch me.

## Other rules that a player would notice
### Any day
- Between customers the game waits for Enter. Her next corner is drawn only then, and may be the same one.
- The ten customers come in a random order, and each holds her for a time of their own, from 5 to 11 seconds. The screen warns for the last 2.
- The usual sale: as any customer but the chef arrives, she sells one banana from the corner that she last looked from: off the side that faces her, of the nearest bunch in view that has one there. If neither has, she sells none.
- As the chef arrives, she picks among the bunches in view that have a banana on her side, on the shelf that she last looked from. She takes the fullest, by the side that she sees plus the far side as she remembers it, and of equals the nearest. The heap doesn't count. He buys two off her side, or one if that's all there is, or nothing if she has no such bunch.
- So a bunch that's been robbed from behind can still be the chef's, and she passes over a fuller one that's behind a taller pile. Otherwise her sale would depend on what she can't see, against rules 2 and 9.
- While the monkey is under the awning, the line under the customer's remark says how many were bought and from which pile, or that the chef bought nothing. If anything is red, it warns of that too.
- While the monkey is on the stall, that line warns about the red. If there's none, it says that the fruit looks right but she'd see the monkey, or else that it all looks right. The reason for a refused key takes its place, and the warning for the last 2 seconds takes the place of both.
- She remembers each thing as she last saw it, from whichever corner. She built the display herself, so in the morning she knows all of it.
- One noticed difference doesn't end the day. It's one doubt whatever its size, and doubts last all day. She then remembers the thing as it now is, so putting it right is a new difference.
- Once she has noticed a pile sink out of her sight, she knows only that it's lower than what hid it, and guesses one layer lower. Learning that it's lower still, by seeing it or by not seeing it behind a lower pile, corrects her memory with no doubt and no red. Seeing it taller than her latest guess is a doubt. Once she has seen its true height, any change counts.
- R and the evening's "She believes in" take her guess for the height that she remembers.
- Away from her elbow, she misses a banana that's put on a heap that she saw was all limes, since she compares limes only where she can count them.
- If the last look finds several differences, the one that looks largest to her is the giveaway, and of equals the first in reading order. If she sees the monkey, that is.
- After a look, ← and → step through the words for all that she noticed: the giveaway first, and the rest in reading order. They stop at each end, and move neither the pointer nor the red.
- A monkey at a pile that she can't see isn't seen either. Its bananas go to the stash, unless that look brings the doubt that catches it.
- Being caught ends the day, and she recovers what's in hand and half the stash. She sells those off as bruised, so they count as sold. An odd banana stays with the monkey.
- The crate has nine limes, and she doesn't count them. Only E fetches one. There A, S and D change nothing, and the line points to E. The monkey keeps its limes when it dives, so only R at the crate or E at a pile frees those paws.
- A heap is at most three layers high. S takes its bananas first, and then its limes.
- R puts a banana where she remembers more: on her side of the bunch, or else in the heap (in place of a lime, if the heap is tall enough but has fewer bananas than she believes), or else on the far side. If nothing's missing there, it's refused.
- The game pauses while the terminal is smaller than 80 by 24.
- In the evening, the picture replays the day, ← and → step through it, and after a single day N starts the one with the next number. Day 0 follows day 4294967295.

### A week
- Week S is Monday to Friday, with the fresh stalls and the customers of days S to S+4.
- At the look that ends a day, its haul goes into the larder, which starts empty. The troop then eats 15, 20, 25, 30 or 35, and the rest keeps. If there's too little, they eat it all and the week is lost. Five full suppers win it. Being caught never touches the larder.
- The market shows the larder as it was that morning, even after the last look. Bananas in hand don't count toward tonight until they're stashed.
- The fifth doubt catches you on Monday and Tuesday, the fourth on Wednesday and Thursday, and the third on Friday. The meter starts each day empty.
- Each of yesterday's doubts, including all from the last look, gives its corner one extra lot all day. Older doubts give none, and Monday has none.
- N in the evening brings the next morning, or the summary once the week is over. N there starts week S+5 afresh, at the same pace. After a resumed week that's the resumed week's pace, whatever the options say.
- Esc asks first whenever a week's market is on the screen, from the morning until Enter brings the evening. On the title screen, in the evening and at the summary it quits at once, even if the week isn't saved.
- When Esc has asked, Y quits, Ctrl-C and Ctrl-Z still interrupt and suspend the game, and any other key only dismisses the question. The clock runs on, and the question outlasts her look.
- The best finished week at each pace has the most full suppers, then the largest total haul, and then is the earlier. The summary's best counts the week that it sums up. Without `--save`, it's the best since the game was started.

### Saving
- `--save FILE` needs `--week`, and saves at the look that ends each day. Nothing else is ever written.
- An unfinished saved week resumes on the morning after its last finished day, with its own number and pace. With a finished week or no file, the options choose a new week.
- A file that's unreadable, or isn't a possible save, is left untouched, and the game exits with 1. A save is impossible if its suppers break the rules above, a haul is more than that day's stall could give, its doubts don't fit its catch, or a best week is unfinished, at the wrong pace or beaten by the saved one. Whether anyone is quick enough for its hauls isn't judged.
- A stall is taken to give all but one of its bananas, even if the chef comes first. He used to buy only one, and saves from then still load.
- If saving fails, the screen says so until the next morning, and play goes on. The previous save stays whole, and the next save that works catches up.
- A game replaces an unfinished week in the file only if it's just the week, with just the days, that it loaded or last saved. Otherwise saving fails because the file has another game's week, even if both games played alike. The file and the game still get the best weeks of both. Any game may replace a finished week.
- A save that fails partway may have reached the file, so the game counts that week as its own too.
- If the file stops being a possible save during play, it's left untouched and saving fails.
