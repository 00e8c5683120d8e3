# Who Wrote This Note

This is a terminal game about telling writers apart by habits that they don't know they have. You're a court's language consultant. A case gives you three letters from each of four people, and eight unsigned notes. For each note, you either name its author or say that the evidence is too thin.

Some notes are imitations. A forger copies a writer's *striking* habits, such as "thru" or "!!", but keeps their own *small* ones, such as "whilst" for "while". So only small habits count.

## Your first note
You need a terminal of at least 72 by 18, and 80 by 24 is better. These commands build the game, and start case 12 on a new *casebook*, which is the file that keeps your work.

    stet build
    tmp/main --case 12 --book "$(mktemp -d)/casebook"

The first note says "You have till Saturday night", where another writer might have put "until". Type `/till` and press Enter to *line up* that word. The game quotes every use of both forms, and counts them:

    A small habit          Note  Ashdown  Ellery   Okafor   Quill
    till vs until          1–0   4–0      0–2      1–3      0–4

A small habit gives a point to each writer whose letters favour the same form as the note, so this one scores for Ashdown. Line up `/whilst`, `/among`, `/on`, `/perhaps` and `/;` in the same way, and press `w` to see all six rows on your *sheet*. They come to 4 points for Okafor, 3 for Quill and 2 for each of the others.

It takes a lead of 2 points, the *margin*, to name a writer, and Okafor leads by only 1. So press `v` for a verdict, `t` for too thin and `y` to confirm it. The *tally* then says who wrote the note, and shows the clues that mattered:

    Rightly declined, +10. Imogen Okafor wrote it. Okafor leads Quill by only 1
    (the margin is 2), winning "whilst", "perhaps" but losing "on".
    Small habits           Note  Ashdown  Ellery   Okafor   Quill
    whilst vs while        1–0   0–2      0–3      6–0 ✓    2–2
    among vs amongst       2–0   0–3      2–5      2–0 ✓    3–0 ✓
    on vs upon             1–0   0–1      1–0 ✓    1–4      5–0 ✓
    till vs until          1–0   4–0 ✓    0–2      1–3      0–4
    perhaps vs maybe       1–0   0–0      1–4      5–0 ✓    0–3
    ; vs :                 2–0   4–0 ✓    5–0 ✓    3–0 ✓    3–0 ✓
    Points                       2        2        4        3
    Striking (no points)   Note  Ashdown  Ellery   Okafor   Quill
    shew vs show *         1–0   0–2      0–2      3–0 ✓    0–2
    ✓ favours the same form as the note   * you didn't line this up

Press `n` for the next note, or `q` to quit.

## Playing on
A verdict that follows the evidence earns 10 credit. A lucky guess or needless caution earns 3, and accusing the innocent earns nothing. Writers sometimes *slip* into the other form of a small habit, even in an imitation, and credit goes by the counts that you can see. After the eighth note, a *summary* shows each writer's real habits, and those that their letters lean against.

| Key | What it does |
|-|-|
| Arrows, Enter | Choose a word or mark in the note, and line it up |
| `/` | Type a word to line up |
| `1` to `4` | Read a writer's letters |
| `w` | See your sheet, or the tally after a verdict |
| `j`, `k`, Page Down, Page Up | Scroll |
| `v`, then `1` to `4` or `t` | Name the author, or declare the evidence too thin |
| `y`, or `n` or Esc | Answer a question with yes, or go back |
| `n`, `p` | Go on to the next note, the summary or a new case, or back a note |
| `b` | Open or close the casebook |
| `?`, `q` | Read the rules, or quit |

If `[` or a capital `O` comes right behind Esc, the two look like an arrow key and the question stays open. Press Esc again.

## Your casebook
Each verdict and each row of a sheet is saved before it's shown, in `~/.local/share/whowrote/casebook` unless `--book` names another file. Without `--case`, the game reopens the unfinished case that changed last, or else starts a random one. You can read a finished case again, but not replay it in the same book.

Press `b` to see how your verdicts have fared, the three small habits that you miss most, and your cases, which you open with Up, Down and Enter. "Fooled by 2 of 4" means that you've judged four imitations in that case, and put two of them down to the writer who was imitated. A long case number can cut the titles short.

A book from before that figure still opens. Until it next changes, each start takes up to a few seconds for 1,000 cases, and afterward the older game can't read it.

If the book is unreadable, damaged, from a newer game, in use or not a casebook, the game says so, leaves it untouched and exits with 1. It keeps no spare copy. You can ignore the `.lock` file beside the book, unless the game says that it can't use it.

If a save fails, every page says "Not saved" until a later one succeeds. `q` and Ctrl-C save any work that the file lacks. If that fails, `q` says why and asks before it quits, but Ctrl-C still ends the game. A signal, such as from closing the terminal, ends it without another try at saving.

## What's proved
The compiler proves these rules of what the game works out and keeps. Drawing it on the screen, reading and writing the book's file, and choosing which case to start on are only tested.

**The counts are right.** A note's clues count exactly the words and marks of the note and the letters, and cover each habit that the note uses once. The summary's slips are exactly the small habits that a writer's letters lean against, with the letters' own counts. Splitting text into words and the order of the slips are only tested.

**Credit follows the evidence.** Declining earns 10 exactly when nobody leads by 2, and naming a writer earns 10 exactly when they wrote the note and lead by 2. Otherwise, declining or naming the author earns 3, and naming anyone else earns nothing. The open case's total counts each verdict once. Which writer a key names, and what an outcome is called, are only tested.

**Everyone writes in their own style,** except that an imitation takes the striking habits of the writer that it imitates. A style changes only the forms of habits, and never slips in a striking one. That other slips are rare is only tested.

**No key changes an open case,** or a verdict once it's given. A verdict is given only by `y`, at the question about that verdict, though the question's wording is only tested. Another case opens only from the casebook, or by `y` at "Start a new case?" after the last verdict.

**The author stays secret.** Until the verdict, nothing that a page can ask about the case depends on who wrote the note or whom it imitates, beyond its text and counts. Drawing a page can't try a verdict out or compose the case again. Where a case opens follows from the book alone, though how far its page is scrolled is only tested. The proof covers just the ways to read a case that `authors_are_hidden` lists, in src/hearing.stet.

**The book keeps every verdict,** with its sheet, its tally's outcome, the note's small habits and whom it imitates. A reopened case has exactly those verdicts, and a random case is never one that's in the book. Upgrading an older book adds whom each note imitates, and changes nothing else. That a sheet has just the habits that you lined up is only tested.

**`q` asks before it loses work.** It quits unasked only if there's no work, or it has just saved the whole book or found all the work in the file. A change counts as saved only once a save has reported success. Comparing the two books, Ctrl-C and leaving a complete file untouched are only tested.

**"Fooled by" is exact,** and no habit is left off the list of misses for one with a lower count. The casebook's other figures, including those counts and their order, are only tested.

## What's checked, but not proved
The game throws a draft away if evidence that meets the margin would point at an innocent writer, or if it shows too few striking habits. Each save checks that it would drop no verdict or row that's in the file, and fails otherwise.

The limits in package.stet let no page but the tally ask for the points or the right verdict, or try a verdict out. They wouldn't stop a page from adding up the counts itself, or src/page_pane.stet from showing the tally too soon, so tests look for that.

## What's only tested
Tests recount the figures and explanations from the screen alone, and have to earn full credit that way in 25 cases. They recount the casebook from its tallies too. The game itself trusts the outcomes that it saved, behind a checksum, and doesn't judge old cases again.

Other tests press the same keys in cases that differ only in their authors, or in who leads, and compare the screens until the verdict. They alter a case after it's composed, so they wouldn't see a hint about who leads that was stored as it began.

Saving and quitting are tested on a simulated machine, with kills, power cuts, failing disks, replaced files and other games on the same book. A script times the built game on a book of 1,000 cases.

What each key does, the layout and the messages are only tested. Columns go by Unicode's widths, and a terminal may have its own for a rare character. Composing a case is only tested too, including its mix of habits and notes, and that it comes to an end. Cases 1 to 200 are checked to keep their puzzles. Sentences are checked against lists of settings that suit both forms of a habit, which is less than a full grammar.

## The code
| In src/ | What it does |
|-|-|
| document, habits, patterns, affairs, cast, casefile | Compose a case |
| evidence, hearing | Weigh a note, give credit, and keep the author private until the verdict |
| book, figures, old_books | Hold your work, add it up, and upgrade an older book |
| shelf, book_file | Save the book, as a port and its provider |
| main, app | Start the game, hold its state, and decide when to save |
| view, case_screen, casebook_screen, page_pane | Draw the frame, the two screens, and the pane that scrolls |
| commands, prompts | Handle the keys, and ask questions |
| rules, letters, line_up, sheet, tally, summary, casebook | Lay out a page each |
| layout, count_table, colours, widgets | Supply what the pages and screens share |

A module's tests are beside it, and AGENTS.md says where the others are.
