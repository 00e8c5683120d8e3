# Notes

## Open questions about the spec
- The spec names a margin but not what it measures. Here it's a lead of 2 points, where only small habits score, since any striking habit may have been copied.
- It doesn't say what the other verdicts earn. Here a lucky guess on thin evidence, or declining on enough evidence, earns 3 out of 10, and naming an innocent writer earns nothing.

## Rules that must always hold
1. Every count that I'm shown matches the note and the letters that I can read, and the tally leaves out no clue that scores.
2. If the visible evidence is below the stated margin, I get full credit for naming nobody.
3. If the evidence meets the margin, it points at the real author, and I get full credit for naming them.
4. A writer's habits, and the letters on file, never change during a case.
5. An imitator copies the striking habits of a style, and keeps their own small ones.
6. I give one verdict on each note, and nothing tells me the answer before I do.
