# Reviews

## 2027-01-07: an independent review

### What was tried
- Composed cases 1 to 100,000, and 807 just below the largest number, and recounted their text with a separate program. Every case was composed within 40 ms. Every right verdict, striking habit and mix of notes was as NOTES.md says, and the margin never pointed at an innocent writer.
- Played the built program in tmux at 72 by 18 and larger: every key, the mouse, keys typed ahead or twice, shrinking the terminal during a prompt, and closing it.
- Looked up capitals, marks, phrases, accents, Chinese, pasted control characters and a word of 200,000 letters.
- Read all 124 patterns with their rival forms, and found no broken English.
- Read each claim against README.md, and planted faults where one seemed to permit too much.

### Bugs
1. **Esc was lost if another key came right behind it, which could cost a verdict. Fixed.** In case 12 under tmux 3.3, press `v`, Esc, `1` within half a second, and `1` again. That should back out and show Ashdown's letters. The prompt stayed open, and the second `1` accused Ashdown, for 0 points. Outside tmux, the two keys had to come within 50 ms.

### Checks that said too little
Neither was a fault in the game as it stood, and both are now closed.
- A page could show the right verdict early, by judging a made-up note, and still pass the build, the proofs and the tests.
- The proof that the summary waits for the last verdict trusted `Hearing.is_over`, and still passed when that was true a verdict too soon.

### For the owner to decide
The owner has since settled all four, and NOTES.md has the rules. The figures are for cases 1 to 100,000.
1. **The summary can seem to contradict the letters,** as it does in 60,240 cases. In case 1 it gives Larkspur "though", while her letters have "although" three times and "though" twice. Scoring goes by the letters, so no credit is lost.
2. **An imitation can have more of its model's small habits than its author's,** as 1,841 of 400,129 do. In note 3 of case 93, Okafor slips five times, and the evidence leans to Corvin, whom she's imitating, by 1.
3. **The eighth note has to be thin** in 2,932 cases, such as case 8, because the first seven are clear.
4. **Pressing `n` twice after the last verdict** skips the summary, and there's no way back to it.

### Left as it is
- Looking up a word in wide characters, such as Chinese, pushes its row of zeros out of line with the headings. This has since been fixed.
- Esc with `[` or a capital `O` right behind it is still read as the start of a key such as an arrow. Neither is a key in the game.

## 2027-01-07: a second review, of the casebook and "Fooled by"

### What was tried
All play was in the built program, under tmux.
- Played 1,000 cases in the build from before "Fooled by", and opened that book in today's. Every row matched its case's summary, in the same order, before and after a save. It started in 0.8 s (2.5 s on one core), and in under 0.1 s once saved. The ticket's cases 3 to 6 gave its figures.
- Sent 20,000 random keys, look-ups and mouse events, at sizes from 1 to 130 columns. Then recounted every figure in the casebook from the 296 tallies that reopened, in 87 cases.
- Killed the game 100 times during a run of verdicts. The book always reopened with at least the credit that had been shown.
- Replaced, cut short and removed the book during a game, removed its lock, and started a second game on it. Named it by links and odd paths, and gave a pipe, a device and a folder in its place.
- Not tried: a book that its user may not write, since the review ran as root.

### Bugs
None was found.

### What the claims permit
With all of these faults planted in a copy, the 98 claims still proved. None is in the game, and the tests weren't run on them.
- A new case opens on a different page if its first note is an imitation. The tests that compare look-alike cases don't run the code that opens a case, either.
- Needless caution is called "A lucky guess", and `v` then `1` names the fourth writer.
- A sheet keeps only its latest row, or starts with a row that was never lined up.
- A row's credit is one too high, and the habits that were lined up are the ones counted as missed.
- Writers slip nine times in ten.

### For the owner to decide
Each of these was seen. The owner has since had all four fixed, and settled that the game keeps no spare copy.
1. **A damaged book "isn't a casebook".** With one bit changed or the last byte lost, none of 1,000 cases opens, and the game keeps no spare copy. The message is the same as for an unrelated file, so a player might delete it. The older game says the same of a sound book that today's has saved.
2. **A failed save is tried again only at the next change.** If the eighth verdict says "Not saved" and the disk then recovers, `q` offers only to lose it or go back. Saving it takes a change in another case. Ctrl-C loses it without asking.
3. **`q` doesn't notice that the book has gone.** Give a verdict, remove the book or copy an earlier one over it, and press `q`. The game quits with no warning, though it held the only copy of that verdict, and one more change would have saved it.
4. **Esc with `[` right behind it can still cost a verdict.** In case 12, press `v`, then Esc and `[` together, and a second later `1` to read Ashdown's letters. The prompt is still showing, so that accuses Ashdown, and the book now keeps it for good.

## 2027-01-07: a third review, of permissions, the terminal and scrolling

### What was tried
All of it was in the built program, and was chosen for what the second review left out.
- Played on a book, a folder and a lock that its user may not write. Each said "Not saved", and left the book untouched. An unreadable book was refused, and a private one stayed private after a save.
- Made the system's calls to sync, rename and lock fail, and made syncing slow. Each failure showed "Not saved", the next change made up for a passing one, and a slow save held its tally back.
- Scrolled through 1,520 pages of 40 cases at 18 rows, and found every line that a tall terminal shows. Checked the quotations in 960 line-ups against the note and letters on the screen: one for each use, in order, and under the right source.
- Sent pastes, function keys and terminal replies to the verdict prompt, and Esc with each ASCII character right behind it. Only `[` and `O` kept it from closing, as README.md says.
- Pressed Home, End, Tab and other unlisted keys, and used the mouse, in the casebook and at the prompts for a word and a new case.
- Suspended and resumed the game, and stopped it with four different signals. Started it with odd arguments, odd values of HOME, pipes and NO_COLOR.
- Played 3,000 cases in one sitting. By the end a verdict took about 9 ms, and the game used 24 MB.

### Bugs
None was found.

### For the owner to decide
Each of these was seen. The owner has since had the first two fixed, and settled that the third stays.
1. **A stalled connection can give a verdict that nobody chose.** In case 12, press `v` and turn the mouse wheel, which sends Esc and `[<65;20;13M`. If 0.1 s passes after the `[`, or 1.2 s after the first `;`, the rest is read as keys. Its `2` accuses Ellery for good, and its `3` turns to Okafor's letters before the tally is shown. End and Ctrl-Right can give a verdict in the same way. The pause was put there on purpose, and should be rare: bursts of 1,500 turns of the wheel never did it, even behind a slow save.
2. **"Not saved" never says why.** If the book can be written but its `.lock` file can't, the game starts as usual, and then every save fails. Nothing points at the lock, which README.md says "never needs removing". A disk without locks looks the same, as does `--book new/` when there's no such folder.
3. **The mouse wheel scrolls the summary under "Start a new case?".** NOTES.md says that the keys that scroll do nothing there, and doesn't mention the wheel. It does no harm.
