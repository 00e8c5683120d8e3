# Notes

## Open questions about the spec
None.

## Rules that must always hold
1. Every count that I'm shown matches the note and the letters that I can read, and the tally leaves out no clue that scores.
2. If the visible evidence is below the stated margin, I get full credit for naming nobody.
3. If the evidence meets the margin, it points at the real author, and I get full credit for naming them.
4. A writer's habits, and the letters on file, never change during a case.
5. An imitator copies the striking habits of a style, and keeps their own small ones.
6. I give one verdict on each note, and nothing tells me the answer before I do.
7. The margin is a lead of 2 points, on small habits only.
8. A lucky guess or needless caution earns 3 out of 10, and naming an innocent writer earns nothing.
9. A writer's habits never turn a sentence into broken English, even when they slip. Old-fashioned English ("upon Thursday", "whilst dealing") and the striking habits ("beleive", "thru") are welcome.
10. A case number keeps its writers, their habits, its counts of each habit, its notes' authors and its right verdicts. Its letters and notes stay as they are, unless a sentence is reworded for rule 9.
11. Every count on the summary matches the letters that I can read, and no habit that they lean against goes without its line.
12. Before my verdict, only the text and its counts tell me whether a note is thin, or who leads.
13. Once I've seen a tally, its verdict is in the book for good, however the game ends, unless the screen said "Not saved".
14. Every figure on the casebook page matches the tallies that I can reopen.
15. A reopened case has the same letters, notes, verdicts and sheets, and gives away no more than when I left it.
16. A casebook from before "Fooled by" loses nothing.
17. No verdict is given until I press `y` at the question that names it.
18. `q` never leaves my work out of the book without asking.
19. Neither opening a case nor being asked to confirm tells me the answer.

## Other rules
- A writer slips into the other form of a small habit about one time in ten, and never slips in a striking one. Notes are picked for their evidence, so it's about one in seven in thin notes, and one in 18 in clear ones.
- The Rules page says that writers slip, also when imitating, and that credit goes by the counts that can be seen.
- An imitator may slip so often, by chance, that the small habits look copied too. The owner has settled that such a note stays.
- Under a writer's small habits, and in their order, the summary has a line for each one whose other form is the more frequent in that writer's letters: `Slipped in the letters: "although" 3, "though" 2`. The real form comes second. A tie gets no line, and no other page has these lines.
- Each writer has two striking habits of their own, and shows each at least twice in their letters.
- Any two writers differ in six of the twelve small habits. Two small habits are shared by all four.
- Every note shows a striking habit of the writer that it's meant to look like, and its author is always one of the four.
- Every case has at least one clear note in its author's own style, two clear imitations and one thin note. So the eighth note may have to be thin. The owner has settled that this stays, so long as the game never mentions the mix.
- No sentence pattern is used twice in a case.
- Counts ignore capitals and take whole words and marks, so "!!" isn't a use of "!", nor "Mr." of "Mr". Greetings and signatures count too.
- The tally lists every small habit in the note, and a striking one only if the note has its odd form.
- If several writers have the top score, the tally names them all, in the order of their keys: "Ashdown, Marlow and Okafor are level, and the margin is 2."
- A change is a verdict, or a new row on the sheet of a note that has no verdict. A case enters the book with its first change, and each change is saved before it's shown.
- If a save fails, play goes on and every page says "Not saved". The next change saves all that's outstanding.
- The line above "Quit without saving?" says why that save failed, without the path. It mentions ".lock" only if that file can't be opened or locked, or its name is too long. A full or read-only disk, a folder that can't be written and another game that holds the lock aren't that file's fault.
- My work is every verdict and row in the game's book, including those from earlier sittings. A file that has it all lacks nothing, even if it has more, or is from before "Fooled by".
- If the last save failed but the file lacks nothing, quitting syncs it to the disk. If that fails too, the work counts as unsaved.
- A signal, such as from closing the terminal, ends the game without another try at saving.
- A missing or empty book is a new one. If the book can't be read, is damaged, isn't a casebook or is in use, the game says so, names the path, exits with 1 and leaves it untouched.
- A file with a casebook's whole first line, whose rest makes no sense, "is a damaged casebook, or one from a newer game". Any other file "isn't a casebook".
- A book that can be read but not written still plays, and says "Not saved" after a change. Missing folders are made.
- If another file or another book's work is put in the book's place during a game, saving fails and leaves it there. If the book is removed, the next change saves it all again, and so does quitting.
- An unfinished case reopens on the sheet of its first note without a verdict, with the cursor on the first word. A finished one reopens on its summary, and can't be played again in that book.
- Without `--case`, the game opens the unfinished case that changed last, or else a random one. A random case is never one that's in the book.
- `p` goes to the tally of the note before, with the stars that it had at the verdict. From the summary it goes to note 8, and on note 1 it does nothing. `n` goes forward one note, but never past a note without a verdict.
- `b` opens the casebook unless a prompt is open, with "New case" chosen. `b` or Esc goes back to the same page, scrolled as it was. The keys that play a case do nothing there, and those include `j`, `k`, Page Up and Page Down.
- The casebook lists the three small habits that the most tallies starred, with ties in the summary's order, and none that was never missed. Its cases come last changed first, and opening a case doesn't change it.
- Each case's row ends with "Fooled by 2 of 4". The second number counts the imitations, thin or clear, among its notes that have verdicts, and the first those where I named the writer who was imitated. A case with no such note has "0 of 0".
- "Fooled" starts in the same column in every row. If the longest case number leaves too little room, the titles are cut short, and nothing else is.
- A book from before that figure gets it for every case as the game starts, and its file stays as it is until the next change. Until then, 1,000 cases may take five seconds to start, and afterward one. No key waits for it.
- `n` on the summary asks "Start a new case?", with the summary still showing. `y` starts a random case, Esc or `n` goes back, and the game's other keys do nothing, even `q` and those that scroll. The mouse wheel may still scroll.
- Each count starts under its heading, whatever was typed.
- Esc closes a prompt even if another key comes right behind it. So Alt and a key count as Esc and then that key. README.md gives the limit, for `[` and `O`.
