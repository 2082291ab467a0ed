# Reviews

## 2027-01-07, of commit 2204818
No bug was found.

### What was tried
All of it was with the built program, on a terminal.
- **The chef.** The ticket's seven cases, a bunch robbed from behind, and the fullest bunch sunk out of her sight.
- **Weeks.** A won week whose days run past day 4294967295, a lost one, and the best week after each. Then 114 days of random keys: the bananas always added up, and each day's save loaded.
- **Bad saves.** Empty, cut short, doubled, deeply nested, with a key twice, with huge or negative numbers, and with 70,000 doubts. Each was refused and left as it was. Saves that were reformatted or had a byte-order mark loaded.
- **Saving.** Through links, to odd names, into a missing folder, over a file that was spoiled and then removed during play, and from two games to one file.
- **The terminal.** Shrinking it during a raid, Ctrl-Z, signals, closing it, piped input, and Esc twice. The clock kept time at 1,000 keys a second. It stalled under a flood of about 9,000, which no player could type.

### For the owner to decide
NOTES.md gives each of these as a rule, so none is counted as a bug. Each could still cost or mislead a player. In the keys, "look" means waiting for her look.
1. **A second game on the same save file erases the first one's unfinished week, with no warning.** Start `--week --seed 23 --save F` and `--week --seed 5 --relaxed --save F`. Win Monday and Tuesday in the first, and then lose Monday in the second. F now has nothing of week 23, so it's gone if the first game quits before it finishes another day. README.md doesn't mention this.
2. **The chef's sale isn't reported if anything is red as he arrives.** On `--seed 125`, press Enter Enter ↓ ← A Space ↓ ↓ ← A Space, look, Enter. Sold goes from 1 to 3, but the line says "She'll notice what's in red". The ticket asks for a line that says how many he bought and from where. A player who has been stealing will often have something in red.
3. **The chef doesn't always get the bunch that's really fullest.** The ticket says that both sides count, and "the fullest bunch that she can find".
   - She counts the far side from memory. On `--seed 55`, press Enter Enter ↓ ← D D D Space, look, Enter. He buys from the inner top left bunch, which has three bananas, though two others in her view have six.
   - She passes over a bunch behind a taller pile. On `--seed 55`, press Enter Enter ↓ ← S S → → A → A Space, look, Enter. He buys from a bunch of five, and the sunken one beside it has six.
4. **One theft can cost two doubts.** On `--seed 23`, press Enter Enter ↓ ← S S Space, look, Enter ↓ ← ← S S Space, look. "The inner top left pile has sunk" is a doubt at both looks, though it wasn't touched between them.
5. **She misses one change that's in plain view,** which favors the player. On `--seed 23`, press Enter Enter ↓ ← S S S Space ↓ ↓ E E E ↑ ← E E E Space, look. She sees a heap of three limes. Press Enter ↓ → D ← ← S R Space, look. The heap now has a banana on top, and she says that it's all just as she remembers.

### What README.md called proved
Three sentences said more than their claims. The next commit corrects them.
- "R never makes a bunch fuller than she remembers" holds only for each side. On `--seed 23`, press Enter Enter ↓ ← D ← W R. The outer top left bunch has six bananas, and she remembers five. That's what NOTES.md asks of R, so the sentence was at fault.
- Resuming is proved only for an unfinished week, and only from the save's contents. After a finished week, N leads to the summary and week S+5, but opening the save starts the week that the options choose.
- How two weeks are compared is proved. No claim says that the game compares a week when it ends.

## 2027-01-07, a second review, of commit 2350c5b
No bug was found.

### What was tried
All of it was with the built program, on a terminal, and where the first review hadn't looked.
- **The screen against a separate model of the rules.** Scripts played 96 weeks, won 30, and quit and resumed 83 times. The counts, fruit, outlines, red, light, odds, sales, findings, evening pictures, suppers and saves all agreed with the model.
- **The game from before the chef,** built from commit 49ee86f. It played the first day of 24 of those weeks, and its saves all load and resume. Eight days have the same stall and order of customers in both builds.
- **The clock.** All ten customers at both paces kept time to 0.01 seconds, and a terminal of 1,000 by 300 cost 0.04. On a line of 9,600 baud, a raid of 6 seconds takes 20 to draw.
- **Saving.** Two games that end a day together kept both best weeks. Killing the game around the moment of saving left the old save or the new one whole. Also tried: a write that's cut short, a folder that's made, moved or replaced during play, hard, dangling and looping links, and file modes.
- **Keys and options.** Caps Lock, both encodings of the arrows, the keypad's Enter, pastes, control keys, typing ahead, repeating Enter and N, and keys while paused. Terminals with 16 colors, with none, and of 1 by 1. Two dozen odd command lines.

### For the owner to decide
None of these breaks a written rule. The first review's five are still open, and the numbers go on from there.

6. **One theft can cost three doubts, where NOTES.md says two.** This adds to number 4. On `--seed 23`, press Enter Enter ↓ ← S S S Space, look, and then twice Enter ↓ ← ← S Space, look. "The inner top left pile has sunk" is a doubt at all three looks, though it was touched only before the first. The third look ends the day.
7. **She can say that a pile has sunk when it has risen.** On `--seed 23`, press Enter Enter ↓ ← S S S Space, look, Enter ↓ ↓ E ↑ ← E ← S Space, look. The inner top left pile went from no layers to one between the looks, and she says again that it has sunk. She's comparing it with her guess, which the words don't say.
8. **The screen says "It all looks right" while the monkey stands where she'd catch it.** On `--seed 23`, press Enter Enter ↓ ↓. The line is "It all looks right from the top left", and the monkey isn't red, though README.md says that what she would notice is. Until the last 2 seconds, only the light warns of it.
9. **With 16 colors, the light and the shadow are the same black.** Run with `TERM=xterm`, `screen` or `linux`. Hidden piles still say "out of sight", but nothing shows that the scales and the crate are in her view. README.md says only that the game looks best in 256 colors.
10. **A, S and D fetch a lime at the crate, as E does.** On `--seed 23`, press Enter Enter ↓ ↓ A. A stray key fills a paw, and diving doesn't free it. It looks deliberate, but neither README.md, NOTES.md nor the screen mentions it.
