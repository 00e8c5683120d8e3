# Notes

## Open questions about the spec
None.

## Rules that must always hold
1. **Every figure is true.** Each count that I'm shown matches the note and the letters that I can read, and each figure in the casebook matches the tallies that I can reopen. The tally leaves out no clue that scores, and the summary no habit that a writer's letters lean against.
2. **Credit goes by the visible evidence.** The margin is a lead of 2 points, on small habits only. Below it, I get full credit for naming nobody. Evidence that meets it points at the real author, and I get full credit for naming them. A lucky guess or needless caution earns 3 out of 10, and naming an innocent writer earns nothing.
3. **A case doesn't change.** A writer's habits and the letters on file never change during a case, and a reopened case has the same letters, notes, verdicts and sheets.
4. **An imitator** copies the striking habits of a style, and keeps their own small ones.
5. **I give one verdict on each note,** and none until I press `y` at the question that names it.
6. **Nothing gives the answer away** before my verdict: no page, no question, and nothing about how a case opens or reopens. Only the text and its counts tell me whether a note is thin, or who leads.
7. **My work is kept.** Once I've seen a tally, its verdict is in the book for good, however the game ends, unless the screen said "Not saved". `q` never leaves my work out of the book without asking, and a casebook from before "Fooled by" loses nothing.
8. **The English is sound.** A writer's habits never break a sentence, even when they slip. Old-fashioned English ("upon Thursday", "whilst dealing") and the striking habits ("beleive", "thru") are welcome.
9. **A case number keeps its puzzle:** its writers, their habits, its counts of each habit, its notes' authors and its right verdicts. Its letters and notes stay as they are, unless a sentence is reworded for rule 8.

## Other rules

### Cases
- A writer slips into the other form of a small habit about one time in ten. Notes are picked for their evidence, so it's about one in seven in thin notes, and one in 18 in clear ones. An imitator's slips can make the small habits look copied too.
- Each writer has two striking habits of their own, and shows each at least twice in their letters. Any two writers differ in six of the twelve small habits, and two small habits are shared by all four.
- Every note shows a striking habit of the writer that it's meant to look like, and its author is always one of the four.
- No sentence pattern is used twice in a case.
- Every case has at least one clear note in its author's own style, two clear imitations and one thin note, and the game never mentions that mix.
- Counts ignore capitals and take whole words and marks, so "!!" isn't a use of "!", nor "Mr." of "Mr". Greetings and signatures count too.

### Pages and keys
- The Rules page says that writers slip, also when imitating, and that credit goes by the counts that can be seen.
- The tally lists every small habit in the note, and a striking one only if the note has its odd form. If several writers have the top score, it names them all, in the order of their keys: "Ashdown, Marlow and Okafor are level, and the margin is 2."
- The summary's slips go under a writer's small habits, in their order and with the real form second: `Slipped in the letters: "although" 3, "though" 2`. A tie gets no line, and no other page has these lines.
- `p` shows the tally of the note before, with the stars that it had at the verdict. From the summary it goes to note 8, and on note 1 it does nothing. `n` never goes past a note without a verdict.
- At "Name Ellery?" or "Declare the evidence too thin?", `y`, `n` and Esc answer, the page still scrolls, and the game's other keys do nothing.
- `n` on the summary asks "Start a new case?", which leaves the summary showing. `y` starts a random case, Esc or `n` goes back, and the game's other keys do nothing, even `q` and those that scroll.
- Each count starts under its heading, whatever was typed.
- Esc closes a prompt even if another key comes right behind it, so Alt and a key count as Esc and then that key.

### The casebook
- `b` opens the casebook unless a prompt is open, with "New case" chosen. `b` or Esc goes back to the same page, scrolled as it was. The keys that play a case do nothing there, and those include `j`, `k`, Page Up and Page Down.
- A habit counts as missed in each tally that stars it. Ties are listed in the summary's order, and a habit that was never missed isn't listed.
- Cases come last changed first, and opening a case doesn't change it.
- "Fooled by" counts thin imitations as well as clear ones, and a case with no verdict on either has "0 of 0". It starts in the same column in every row. If the longest case number leaves too little room, the titles are cut short, and nothing else is.
- An unfinished case reopens on the sheet of its first note without a verdict, with the cursor on the first word. A finished one reopens on its summary.

### Saving
- A change is a verdict, or a new row on the sheet of a note that has no verdict. A case enters the book with its first change.
- A missing or empty book is a new one, and one that can be read but not written still plays. Missing folders are made.
- A book that's refused at the start is named by its path. A file with a casebook's whole first line, whose rest makes no sense, "is a damaged casebook, or one from a newer game". Any other file "isn't a casebook".
- If another file or another book's work is put in the book's place during a game, saving fails and leaves it there. After a failed save, or if the book is removed, the next change saves it all again.
- My work is every verdict and row in the game's book, including those from earlier sittings. A file that has it all lacks nothing, even if it has more, or is from before "Fooled by".
- Quitting leaves a file that lacks nothing untouched, and with no work it makes no book. If the last save failed, it syncs that file to the disk, and if that fails too, the work counts as unsaved.
- The reason above "Quit without saving?" fits 72 columns, and leaves out the path. It mentions ".lock" only if that file can't be opened or locked, or its name is too long. A full or read-only disk, a folder that can't be written and another game that holds the lock aren't that file's fault.
- A book from before "Fooled by" gets that figure for every case as the game starts, and its file stays as it is until the next change. Until then, 1,000 cases may take five seconds to start, and afterward one. No key waits for the figures.
