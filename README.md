# Who Wrote This Note

An authorship game for the terminal. You're a court's language consultant, with three known letters from each of four people, and eight disputed notes. Some notes are imitations, which copy a writer's striking habits ("thru", "!!") but keep the forger's own small ones ("whilst", ":").

    stet build
    tmp/main              # a random case
    tmp/main --case 12    # the same case every time

It needs a terminal of at least 72 by 18, and is at its best from 80 by 24.

## Playing
Look through the note for anything that another writer might have put differently, and line it up:

    A small habit          Note  Ashdown  Ellery   Okafor   Quill
    till vs until          1–0   4–0      0–2      1–3      0–4

Each small habit gives a point to every writer whose letters favour the same form as the note, so this one scores for Ashdown. Striking habits score nothing. **The margin is 2 points:** name the writer who leads all the others by that much, or else say that the evidence is too thin. That verdict earns 10. A lucky guess or needless caution earns 3, and accusing the innocent earns 0.

| Key | What it does |
|-|-|
| Arrows, Enter | Choose a word or mark in the note, and line up its uses |
| `/` | Type a word to line up |
| `1` to `4` | Read a writer's letters |
| `w` | See the counts that you've collected, or the tally after a verdict |
| `j`, `k`, Page Down, Page Up | Scroll |
| `v`, then `1` to `4` or `t` | Name the author, or declare the evidence too thin |
| `n` | Go on to the next note, the summary or a new case |
| `?`, `q` | Read the rules, or quit |

## What's proved
- A note's clues count exactly the words and marks of that note and the known letters, and each habit that the note uses is counted once.
- Declining earns the full 10 exactly when no writer leads by 2 points on small habits. Naming a writer earns it exactly when they wrote the note and lead by that margin. Otherwise, declining or naming the author earns 3, and accusing anyone else earns nothing.
- The writers, their habits, their letters and the notes don't change while a case is heard, and a verdict is final.
- An imitator's style has the model's striking habits and the imitator's own small ones.

Evidence that meets the margin never points at an innocent writer. That's checked on every note as it's composed, and a draft that fails is thrown away.

## What's only tested
- Splitting text into words and marks, and all that's drawn, including the total credit. One test plays 25 cases from the screen alone, recounts every habit's figures by its own method, and has to score 80 of 80.
- That letters and notes are written in their author's style, and that composing a case comes to an end.
- That sentences are sound in both forms of each habit. The words next to each use are checked against lists of settings that suit both, which is less than a full grammar.
- That a case number keeps its writers, habits, counts, authors and verdicts, for cases 1 to 200.
- That no page gives the answer away before the verdict, and what the keys do.

## The code
In src/, document, habits, patterns, affairs, cast and casefile compose a case. evidence weighs a note, and hearing gives credit. app and view hold the screen's state and keys, and the other modules lay out its pages.
