# Notes

## Open questions about the spec
1. **Should the rules page say that writers slip?** It says that small habits "stay with a writer". Yet in three cases out of five, the summary gives some writer a habit that their letters lean against. The alternatives are one more sentence on that page, or letters that always lean the right way.
2. **May an imitation slip so often that its small habits look copied too?** About one imitation in 200 does, and nearly all of those are thin, so declining is right. The alternative is to throw such drafts away.
3. **May the last answer follow from the first seven?** Every case has a thin note, so after seven clear ones the eighth is thin. That's 3% of cases, and the game never mentions the mix. The alternative is to allow a case with no thin note.
4. **Should `n` on the summary ask first?** It starts a new case at once, so one press too many after the last verdict loses the summary.

Changing the letters, the drafts or the mix would change what case numbers give, against rule 10. REVIEWS.md has an example of each question.

## Rules that must always hold
1. Every count that I'm shown matches the note and the letters that I can read, and the tally leaves out no clue that scores.
2. If the visible evidence is below the stated margin, I get full credit for naming nobody.
3. If the evidence meets the margin, it points at the real author, and I get full credit for naming them.
4. A writer's habits, and the letters on file, never change during a case.
5. An imitator copies the striking habits of a style, and keeps their own small ones.
6. I give one verdict on each note, and nothing tells me the answer before I do.
7. The margin is a lead of 2 points, on small habits only.
8. A lucky guess or needless caution earns 3 out of 10, and naming an innocent writer earns nothing.
9. A writer's habits never turn a sentence into broken English, even when they slip. Old-fashioned English ("upon Thursday", "whilst dealing") and the striking habits ("beleive", "thru") are welcome.
10. A case number keeps its writers, their habits, its counts of each habit, its notes' authors and its right verdicts.

## Other rules
- A writer slips into the other form of a small habit about one time in ten, and never slips in a striking one. Notes are picked for their evidence, so it's about one in seven in thin notes, and one in 18 in clear ones.
- Each writer has two striking habits of their own, and shows each at least twice in their letters.
- Any two writers differ in six of the twelve small habits. Two small habits are shared by all four.
- Every note shows a striking habit of the writer that it's meant to look like, and its author is always one of the four.
- Every case has at least one clear note in its author's own style, two clear imitations and one thin note.
- No sentence pattern is used twice in a case.
- Counts ignore capitals and take whole words and marks, so "!!" isn't a use of "!", nor "Mr." of "Mr". Greetings and signatures count too.
- The tally lists every small habit in the note, and a striking one only if the note has its odd form.
- Nothing is saved, so `q` asks first if a case is under way.
- Esc closes a prompt even if another key comes right behind it. So Alt and a key count as Esc and then that key.
