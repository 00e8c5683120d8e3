# Who Wrote This Note

An authorship game for the terminal. You're a court's language consultant, with three known letters from each of four people, and eight disputed notes. Some notes are imitations, which copy a writer's striking habits ("thru", "!!") but keep the forger's own small ones ("whilst", ":").

    stet build
    tmp/main              # the unfinished case that changed last, or else a random one
    tmp/main --case 12    # the same case every time
    tmp/main --book PATH  # with another casebook

It needs a terminal of at least 72 by 18, and is at its best from 80 by 24.

## Playing
Look through the note for anything that another writer might have put differently, and line it up:

    A small habit          Note  Ashdown  Ellery   Okafor   Quill
    till vs until          1–0   4–0      0–2      1–3      0–4

Each small habit gives a point to every writer whose letters favour the same form as the note, so this one scores for Ashdown. Striking habits score nothing. **The margin is 2 points:** name the writer who leads all the others by that much, or else say that the evidence is too thin. That verdict earns 10. A lucky guess or needless caution earns 3, and accusing the innocent earns 0.

A writer slips into the other form of a small habit now and then, even in an imitation, and credit goes by the counts that you can see. The summary gives each writer's real habits, and a line for each one that their letters lean against.

| Key | What it does |
|-|-|
| Arrows, Enter | Choose a word or mark in the note, and line up its uses |
| `/` | Type a word to line up |
| `1` to `4` | Read a writer's letters |
| `w` | See the counts that you've collected, or the tally after a verdict |
| `j`, `k`, Page Down, Page Up | Scroll |
| `v`, then `1` to `4` or `t` | Name the author, or declare the evidence too thin |
| `n` | Go on to the next note, the summary or a new case, which asks first |
| `p` | Go back to the note before, and its tally |
| `b` | Open the casebook, or go back from it |
| `?`, `q` | Read the rules, or quit |

Esc closes a prompt, unless `[` or a capital `O` comes right behind it, since that can't be told from the start of an arrow key. If the prompt stays open, press Esc again.

## The casebook
Each verdict and each row of a sheet is saved before it's shown, and a case reopens where you left off. A finished case can be read again, but not replayed in the same book. `b` shows how your verdicts have fared, the three small habits that you've missed most often, and a list of your cases. Choose one, or "New case", with Up, Down and Enter.

    Case 12  The Paste Tiara    8 of 8  Credit 36  Fooled by 2 of 4

Four of that case's notes were imitations, thin or clear, and you put two of them down to the writer who was being imitated. Naming some other innocent writer isn't being fooled, and nor is declaring the evidence too thin. In an unfinished case, only the notes that have verdicts are counted, so the figure gives no answer away. If long case numbers leave too little room, the titles are cut short.

A book from before that figure gets it for every case. Until its next change, the game works the figures out at each start, which takes a few seconds at most for 1,000 cases. After that change, an older version of the game can't read the book.

The book is `~/.local/share/whowrote/casebook`, unless `--book` names another. A missing or empty one is new. If it can't be read, isn't a casebook or is in use by another game, the game says so and exits with 1. An empty file with `.lock` added to the book's name stays beside it, and never needs removing.

If a save fails, every page says "Not saved" and `q` asks first, until a later change saves everything.

## What's proved
- **Counts.** A note's clues count exactly the words and marks of that note and the known letters, and each habit that the note uses is counted once. Splitting text into words and marks, and drawing the counts, are only tested.
- **Slips.** The slips that are found for the summary are exactly the small habits whose other form is the more frequent in that writer's letters, each once, with the letters' own counts. Their order, and drawing them, are only tested.
- **Credit.** Declining earns the full 10 exactly when no writer leads by 2 points on small habits. Naming a writer earns it exactly when they wrote the note and lead by that margin. Otherwise, declining or naming the author earns 3, and accusing anyone else earns nothing. The total counts each verdict once, and is perfect exactly when every verdict went by the visible evidence. Drawing it is only tested.
- **A case doesn't change.** No key changes the writers, their habits, their letters, the notes or a verdict that's been given, except to open a case, by Enter in the casebook or in answer to "Start a new case?". That's asked only on the summary, which can't appear before the last verdict. That covers all of `view.show`, but not the few lines of main that call it.
- **The book.** No key takes a verdict out of the book, or changes it or its sheet. An open case has exactly the verdicts that the book has for it, and a random case's number isn't in the book. Whenever the game counts its work as saved, the book is as it was at the start, or is the one that the latest save accepted. The file itself, and drawing "Not saved", are only tested.
- **The casebook's figures.** With each verdict, the book keeps its true outcome, the note's sheet and exactly the small habits that the note uses. At most three habits are listed, and one is left out only if its count of misses is zero, or no more than each of those three. Adding up the counts, their order and drawing them are only tested.
- **"Fooled by".** With each verdict, the book keeps whom that note imitates, if anyone. A case's figure counts exactly its verdicts on imitations, and those of them that name the writer who was imitated. Drawing it is only tested.
- **An older book.** Bringing it up to date gives each verdict the writer that its own note imitates, if any, and changes nothing else: no case, verdict or sheet, nor their order. Reading the older file, that the game does this as it starts, and saving over that file are only tested.
- **Styles.** Every letter is written in its writer's style. Every note is written in its author's, but with the model's striking habits if it's an imitation. Writing in a style changes nothing but the forms of habits, and never slips in a striking one. It slips in a small one only if a slip was drawn for that document, and how often that happens is only tested.
- **Secrets.** Until a note's verdict, nothing that the pages can read depends on who wrote it or whom it imitates, beyond what its text and counts show. The proof is about the methods of Hearing that `authors_are_hidden` lists, which today are all that read the case. That the screen itself doesn't depend on them is only tested. `view.show` gives a verdict, even on a copy of the case, only right after `1` to `4` or `t`, and composes a case only right after `y`, or Enter in the casebook.

## What's checked, but not proved
- Evidence that meets the margin never points at an innocent writer. That's checked on every note as it's composed, and a draft that fails is thrown away.
- Every note shows a striking habit, and each writer's letters show their own at least twice. Drafts are checked for that in the same way.
- A save doesn't drop a verdict or a row that's in the file, even if another book was copied there during the game. Each save checks that, and fails if it would.
- The build refuses any page but the tally that asks for the points or the right verdict, or tries a verdict out, by the limits in package.stet. They wouldn't stop a page from adding up the counts by itself, or src/view.stet from calling the tally too soon. That's left to the tests below.

## What's only tested
- **The counts on the screen.** One test plays 25 cases from the screen alone, recounts every habit's figures by its own method, and has to score 80 of 80. Another recounts ordinary words in six cases, and a third recounts the summary's slips in random ones.
- **Explanations.** On random cases, the tally's ticks and its "winning … but losing …" words are recounted from the screen. Its headline, the credit and the summary are compared with the real authors, models and habits.
- **That no page gives the answer away.** The same keys are pressed in two cases that read alike but have different authors, models and real habits. The screens have to match, colours included, until the verdict.
- **That no page tells whether a note is thin, or who leads.** The same keys are pressed in three cases that differ only in their letters' small habits. Nobody leads in two of them, and the third may have any right verdict. Until the verdict, each row of its screen has to match one of the other two, colours included, but for which way round its counts go. The letters are altered after the case is composed, so this wouldn't see a hint that was stored when the case began.
- **That the casebook matches the tallies.** Random cases are played, and every figure is recounted from the tallies that reopen. The book stores each outcome, and a checksum catches damage, but the game doesn't judge old cases again to check them.
- **Saving.** The whole game runs on a simulated machine, with kills, power cuts, a full or failing disk and other games on the same book. Two books that the older game wrote are among the tests. A script times the built game on an older book of 1,000 cases, before and after it's saved.
- **Composing a case:** how habits are shared out, the mix of notes, that no pattern is used twice, and that it comes to an end.
- That sentences are sound in both forms of each habit. The words next to each use are checked against lists of settings that suit both, which is less than a full grammar.
- That a case number keeps its writers, habits, counts, authors and verdicts, for cases 1 to 200.
- That "Fooled" starts in the same column in every row, and fits 72 columns with case numbers of any length.
- That each count starts under its heading, whatever was typed. That goes by Unicode's widths, and a terminal may have its own for a rare character.
- What each key does, including when `q` and `n` ask first, and that Esc closes a prompt when another key comes right behind it.

## The code
In src/, document, habits, patterns, affairs, cast and casefile compose a case. evidence weighs a note, and hearing gives credit and keeps each note's author private until its verdict. book holds the player's work, figures adds it up, and book_file saves it, behind the port in shelf. app and view hold the screen's state and keys, and the other modules lay out its pages.
