# Reviews

## 2027-01-07: an independent review

### What was tried
- Composed cases 1 to 100,000, and 807 just below the largest number, and recounted their text with a separate program. Every case was composed within 40 ms. Every right verdict, striking habit and mix of notes was as NOTES.md says, and the margin never pointed at an innocent writer.
- Played the built program in tmux at 72 by 18 and larger: every key, the mouse, keys typed ahead or twice, shrinking the terminal during a prompt, and closing it.
- Looked up capitals, marks, phrases, accents, Chinese, pasted control characters and a word of 200,000 letters.
- Read all 124 patterns with their rival forms, and found no broken English.
- Read each claim against README.md, and planted faults where one seemed to permit too much.

### Bugs
1. **Esc was lost if another key came right behind it, which could cost a verdict. Fixed.** In case 12 under tmux 3.3, press `v`, Esc, `1` within half a second, and `1` again. That should back out and show Ashdown's letters. The prompt stayed open, and the second `1` accused Ashdown, for 0 points. Outside tmux, the two keys had to come within 50 ms.

### Checks that said too little
Neither was a fault in the game as it stood, and both are now closed.
- A page could show the right verdict early, by judging a made-up note, and still pass the build, the proofs and the tests.
- The proof that the summary waits for the last verdict trusted `Hearing.is_over`, and still passed when that was true a verdict too soon.

### For the owner to decide
The owner has since settled all four, and NOTES.md has the rules. The figures are for cases 1 to 100,000.
1. **The summary can seem to contradict the letters,** as it does in 60,240 cases. In case 1 it gives Larkspur "though", while her letters have "although" three times and "though" twice. Scoring goes by the letters, so no credit is lost.
2. **An imitation can have more of its model's small habits than its author's,** as 1,841 of 400,129 do. In note 3 of case 93, Okafor slips five times, and the evidence leans to Corvin, whom she's imitating, by 1.
3. **The eighth note has to be thin** in 2,932 cases, such as case 8, because the first seven are clear.
4. **Pressing `n` twice after the last verdict** skips the summary, and there's no way back to it.

### Left as it is
- Looking up a word in wide characters, such as Chinese, pushes its row of zeros out of line with the headings. This has since been fixed.
- Esc with `[` or a capital `O` right behind it is still read as the start of a key such as an arrow. Neither is a key in the game.
