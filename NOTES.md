# Notes

## Open questions about the spec
None.

## Rules that must always hold
1. Every count that I'm shown matches the note and the letters that I can read, and the tally leaves out no clue that scores.
2. If the visible evidence is below the stated margin, I get full credit for naming nobody.
3. If the evidence meets the margin, it points at the real author, and I get full credit for naming them.
4. A writer's habits, and the letters on file, never change during a case.
5. An imitator copies the striking habits of a style, and keeps their own small ones.
6. I give one verdict on each note, and nothing tells me the answer before I do.
7. The margin is a lead of 2 points, on small habits only.
8. A lucky guess or needless caution earns 3 out of 10, and naming an innocent writer earns nothing.
9. A writer's habits never turn a sentence into broken English, even when they slip. Old-fashioned English ("upon Thursday", "whilst dealing") and the striking habits ("beleive", "thru") are welcome.
10. A case number keeps its writers, their habits, its counts of each habit, its notes' authors and its right verdicts.

## Other rules
- A writer slips into the other form of a small habit about one time in ten, and never slips in a striking one.
- Each writer has two striking habits of their own, and shows each at least twice in their letters.
- Any two writers differ in six of the twelve small habits. Two small habits are shared by all four.
- Every note shows a striking habit of the writer that it's meant to look like, and its author is always one of the four.
- Every case has at least one clear note in its author's own style, two clear imitations and one thin note.
- No sentence pattern is used twice in a case.
- Counts ignore capitals and take whole words and marks, so "!!" isn't a use of "!", nor "Mr." of "Mr". Greetings and signatures count too.
- The tally lists every small habit in the note, and a striking one only if the note has its odd form.
- Nothing is saved, so `q` asks first if a case is under way.
- Esc closes a prompt even if another key comes right behind it. So Alt and a key count as Esc and then that key.
