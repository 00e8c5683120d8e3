# Who Wrote This Note

An authorship game for the terminal. You're a court's language consultant, with three known letters from each of four people, and eight disputed notes. Some notes are imitations, which copy a writer's striking habits ("thru", "!!") but keep the forger's own small ones ("whilst", ":").

    stet build
    tmp/main              # the unfinished case that changed last, or else a random one
    tmp/main --case 12    # the same case every time
    tmp/main --book PATH  # with another casebook

It needs a terminal of at least 72 by 18, and is at its best from 80 by 24.

## Playing
Look through the note for anything that another writer might have put differently, and line it up:

    A small habit          Note  Ashdown  Ellery   Okafor   Quill
    till vs until          1–0   4–0      0–2      1–3      0–4

Each small habit gives a point to every writer whose letters favour the same form as the note, so this one scores for Ashdown. Striking habits score nothing. **The margin is 2 points:** name the writer who leads all the others by that much, or else say that the evidence is too thin. That verdict earns 10. A lucky guess or needless caution earns 3, and accusing the innocent earns 0.

A writer slips into the other form of a small habit now and then, even in an imitation, and credit goes by the counts that you can see. The summary gives each writer's real habits, and a line for each one that their letters lean against.

| Key | What it does |
|-|-|
| Arrows, Enter | Choose a word or mark in the note, and line up its uses |
| `/` | Type a word to line up |
| `1` to `4` | Read a writer's letters |
| `w` | See the counts that you've collected, or the tally after a verdict |
| `j`, `k`, Page Down, Page Up | Scroll |
| `v`, then `1` to `4` or `t` | Name the author, or declare the evidence too thin, which asks first |
| `y`, or `n` or Esc | At that question, give the verdict, or go back to the page without one |
| `n` | Go on to the next note, the summary or a new case, which asks first |
| `p` | Go back to the note before, and its tally |
| `b` | Open the casebook, or go back from it |
| `?`, `q` | Read the rules, or quit |

At "Name Ellery?" or "Declare the evidence too thin?", only `y` gives the verdict. The page still scrolls, and the game's other keys do nothing.

Esc closes a prompt, unless `[` or a capital `O` comes right behind it, since that can't be told from the start of an arrow key. If the prompt stays open, press Esc again.

## The casebook
Each verdict and each row of a sheet is saved before it's shown, and a case reopens where you left off. A finished case can be read again, but not replayed in the same book. `b` shows how your verdicts have fared, the three small habits that you've missed most often, and a list of your cases. Choose one, or "New case", with Up, Down and Enter.

    Case 12  The Paste Tiara    8 of 8  Credit 36  Fooled by 2 of 4

Four of that case's notes were imitations, thin or clear, and you put two of them down to the writer who was being imitated. Naming some other innocent writer isn't being fooled, and nor is declaring the evidence too thin. In an unfinished case, only the notes that have verdicts are counted, so the figure gives no answer away. If long case numbers leave too little room, the titles are cut short.

A book from before that figure gets it for every case. Until its next change, the game works the figures out at each start, which takes a few seconds at most for 1,000 cases. After that change, an older version of the game can't read the book.

The book is `~/.local/share/whowrote/casebook`, unless `--book` names another. A missing or empty one is new. If it can't be read, is damaged or from a newer game, isn't a casebook or is in use by another game, the game says so, leaves it untouched and exits with 1. The game keeps no spare copy. An empty file with `.lock` added to the book's name stays beside it, and needs no attention unless the game says that it can't use it.

If a save fails, every page says "Not saved", until a later change saves everything.

If the book's file lacks any of your verdicts or rows, because a save failed or the file was removed or replaced, `q` and Ctrl-C first try to save. If that fails, `q` says why and asks "Quit without saving?", while Ctrl-C still ends the game. If the file lacks nothing, quitting leaves it untouched, and with no work it makes no book.

## What's proved
These rules are proved of what the game works out and keeps. Drawing it on the screen, reading and writing the book's file, and which case the game starts on are only tested.

- **Counts.** A note's clues count exactly the words and marks of that note and the known letters, and each habit that the note uses is counted once. Splitting text into words and marks is only tested.
- **Slips.** The summary's slips are exactly the small habits whose other form is the more frequent in that writer's letters, each once, with the letters' own counts. Their order is only tested.
- **Credit.** Declining earns the full 10 exactly when no writer leads by 2 points on small habits. Naming a writer earns it exactly when they wrote the note and lead by that margin. Otherwise, declining or naming the author earns 3, and accusing anyone else earns nothing. The open case's total counts each verdict once, and is perfect exactly when every verdict went by the visible evidence. Which writer a key names is only tested, and so is what an outcome is called, such as "Too cautious" or "A lucky guess".
- **A case doesn't change.** While a case is open, no key changes its writers, their habits, their letters, the notes or a verdict that's been given. A case is opened only by Enter in the casebook, or by `y` at "Start a new case?". That's asked only on the summary, which can't appear before the last verdict.
- **Asking first.** A verdict is given only by `y`, while the question about that same verdict is open. The question's wording, and so the surname in it, is only tested.
- **The book.** No key takes a verdict out of the book, or changes it or its sheet. An open case has exactly the verdicts that the book has for it, and a random case is never one that's in the book. The game counts a change as saved only after a save of the whole book has reported success.
- **Quitting.** `q` ends the game without asking only if there's no work, or the whole book has just been saved, or the file has just been read and found to have all the work. How the two books are compared is only tested, and so are Ctrl-C and leaving a complete file untouched.
- **What's kept with a verdict.** The book keeps the same outcome as its tally, the sheet as it stood, exactly the small habits that the note uses, and whom the note imitates, if anyone. That a sheet has just the habits that you lined up is only tested.
- **The casebook's figures.** "Fooled by" counts exactly a case's verdicts on imitations, and those of them that name the writer who was imitated. At most three habits are listed as missed, and none is passed over for one with a lower count. The other figures are only tested: each row's credit, the totals of verdicts, and the counts of misses and their order.
- **An older book.** Bringing it up to date adds to each verdict whom its note imitates, if anyone. It changes nothing else: no case, verdict or sheet, nor their order.
- **Styles.** Every letter is written in its writer's style. Every note is written in its author's, but an imitation takes the striking habits of the writer that it imitates. A style changes nothing but the forms of habits, and nobody slips in a striking habit. That writers seldom slip in their small habits is only tested.
- **Secrets.** Until a note's verdict, nothing that a page can ask about the open case depends on who wrote that note or whom it imitates, beyond what its text and counts show. Nor can drawing a page try a verdict out, or compose the case again to look ahead. That goes for the question before a verdict too. A case, new or reopened, starts on a note and a page that follow from the book alone, with the cursor at the start and no prompt open. How far that page is scrolled is only tested. Any new way to read a case has to be added to `authors_are_hidden`, in src/hearing.stet.

## What's checked, but not proved
- Evidence that meets the margin never points at an innocent writer. That's checked on every note as it's composed, and a draft that fails is thrown away.
- Every note shows a striking habit, and each writer's letters show their own at least twice. Drafts are checked for that in the same way.
- A save doesn't drop a verdict or a row that's in the file, even if another book was copied there during the game. Each save checks that, and fails if it would.
- The build refuses any page but the tally that asks for the points or the right verdict, or tries a verdict out, by the limits in package.stet. They wouldn't stop a page from adding up the counts by itself, or src/page_pane.stet from calling the tally too soon. That's left to the tests below.

## What's only tested
- **The counts on the screen.** One test plays 25 cases from the screen alone, recounts every habit's figures by its own method, and has to score 80 of 80. Another recounts ordinary words in six cases, and a third recounts the summary's slips in random ones.
- **Explanations.** On random cases, the tally's ticks, who is level and its "winning … but losing …" words are recounted from the screen. Its headline, the credit and the summary are compared with the real authors, models and habits.
- **That no page gives the answer away.** The same keys are pressed in two cases that read alike but have different authors, models and real habits. The screens have to match, colours included, until the verdict, and so at each question before it. In other tests, one of the two is opened in each way that the game has, while the other is played to the same note.
- **That no page tells whether a note is thin, or who leads.** The same keys are pressed in three cases that differ only in their letters' small habits. Nobody leads in two of them, and the third may have any right verdict. Until the verdict, each row of its screen has to match one of the other two, colours included, but for which way round its counts go. The letters are altered after the case is composed, so this wouldn't see a hint that was stored when the case began.
- **That the casebook matches the tallies.** Random cases are played, and every figure is recounted from the tallies that reopen. The book stores each outcome, and a checksum catches damage, but the game doesn't judge old cases again to check them.
- **Saving.** The whole game runs on a simulated machine, with kills, power cuts, a full or failing disk and other games on the same book. Two books that the older game wrote are among the tests. A script times the built game on an older book of 1,000 cases, before and after it's saved.
- **What quitting leaves in the file.** Random play is mixed with removing or replacing the book, and the file is checked after `q` or Ctrl-C.
- That a damaged book is told from another file, and that a failed save gives the right reason, which fits 72 columns.
- **Composing a case:** how habits are shared out, the mix of notes, that no pattern is used twice, and that it comes to an end.
- That sentences are sound in both forms of each habit. The words next to each use are checked against lists of settings that suit both, which is less than a full grammar.
- That a case number keeps its writers, habits, counts, authors and verdicts, for cases 1 to 200.
- That "Fooled" starts in the same column in every row, and fits 72 columns with case numbers of any length.
- That each count starts under its heading, whatever was typed. That goes by Unicode's widths, and a terminal may have its own for a rare character.
- What each key does, including when `q` and `n` ask first, and that Esc closes a prompt when another key comes right behind it.

## The code
In src/, document, habits, patterns, affairs, cast and casefile compose a case. evidence weighs a note, and hearing gives credit and keeps each note's author private until its verdict. book holds the player's work, figures adds it up, and book_file saves it, behind the port in shelf. app and view hold the screen's state and keys, and the other modules lay out its pages.
