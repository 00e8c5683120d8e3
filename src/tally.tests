import ./cast { Writer }
import ./document { Document }
import ./evidence { weigh }
import ./habits
import ./shelf { FakeShelf, Shelf }
import ./testing/player { Player }
import ./testing/screens { cells, prose }

with Shelf = FakeShelf {}

fn writer(surname: Str) -> Writer {
  Writer { first_name: "Jo", surname, role: "", style: habits.Style { quirks: [] } }
}

// The tally of a note that Bell wrote in imitation of Cobb.
fn tally_of(text: Str, verdict: Verdict) -> List<Text> {
  letters = [
    "while upon upon till and",
    "whilst whilst while upon until and",
    "while on till & &",
    "",
  ]
  known = letters.map(letter => Document.parse(letter))
  cast = Cast {
    writers: [writer("Ash"), writer("Bell"), writer("Cobb"), writer("Dunn")],
    samples: [[known[0]], [known[1]], [known[2]], [known[3]]],
  }

  document = Document.parse(text)
  note = Note { text: document, evidence: weigh(document, cast.samples), author: 1, model: 2 }
  page(note, verdict, cast, [:whilst], 200)
    .map(line => line.map(part => part.text).join("").trim_end())
}

test "a tally gives the author, the lead and every count" {
  expect tally_of("Whilst upon & until night", :name(2)) == [
    `Wrongly accused, +0. Jo Bell wrote it, imitating Jo Cobb; you named Cobb. Bell leads Ash by 2 (the margin is 2), winning "whilst", "until".`,
    "Small habits           Note  Ash      Bell     Cobb     Dunn",
    "whilst vs while        1–0   0–1      2–1 ✓    0–1      0–0",
    "upon vs on *           1–0   2–0 ✓    1–0 ✓    0–1      0–0",
    "until vs till *        1–0   0–1      1–0 ✓    0–1      0–0",
    "Points                       1        3        0        0",
    "Striking (no points)   Note  Ash      Bell     Cobb     Dunn",
    "& vs and *             1–0   0–1      0–1      2–0 ✓    0–0",
    "✓ favours the same form as the note   * you didn't line this up",
  ]
}

test "a thin note's tally says how it fell short" {
  expect tally_of("upon", :too_thin)[0].starts_with("Rightly declined, +10.")
  expect tally_of("upon", :name(1))[0].ends_with("Ash and Bell are level, and the margin is 2.")
  expect tally_of("whilst until on", :too_thin)[0].ends_with(
    `Bell leads Cobb by only 1 (the margin is 2), winning "whilst", "until" but losing "on".`
  )
}

test "in case 93, an imitator's slips make note 3 thin, and declining it earns 10" {
  var player = Player(93, (80, 60))
  screen = player.press("vtynvtynvty")
  expect prose(screen)
    .contains("Rightly declined, +10. Kitty Okafor wrote it, imitating Cora Corvin.")
  expect cells(screen, "Points") == ["4", "2", "2", "3"]
}

test "the tally names everyone who is level, in the order of their keys" {
  (number, note, names) = each(
    (14, 7, "Ashdown, Marlow and Okafor"),
    (28, 1, "Ellery, Hobday, Marlow and Vane"),
    (2, 4, "Corvin and Ibbot"),
  )
  var player = Player(number, (72, 40))
  screen = prose(player.press("nvty".repeat(note)))
  expect screen.contains(". {names} are level, and the margin is 2.")
}

test "the tally stars the clues that weren't lined up before the verdict" {
  var player = Player(1, (80, 60))
  clues = player.app.hearing.evidence().clues.filter(clue => clue.matters())
  screen = player.press("/{clues[0].habit.usual}\rvty/{clues[1].habit.usual}\rw")
  expect screen.lines().count(line => line.contains(" vs ") and line.contains(" * "))
    == clues.size - 1
}

test "the keys in README.md lead to the tally that it quotes" {
  var player = Player(12)
  lines = player.press("/till\r/whilst\r/among\r/on\r/perhaps\r/;\rwvty").lines()
  expect lines[8..21].map(line => line.trim()) == [
    `Rightly declined, +10. Imogen Okafor wrote it. Okafor leads Quill by only 1`,
    `(the margin is 2), winning "whilst", "perhaps" but losing "on".`,
    `Small habits           Note  Ashdown  Ellery   Okafor   Quill`,
    `whilst vs while        1–0   0–2      0–3      6–0 ✓    2–2`,
    `among vs amongst       2–0   0–3      2–5      2–0 ✓    3–0 ✓`,
    `on vs upon             1–0   0–1      1–0 ✓    1–4      5–0 ✓`,
    `till vs until          1–0   4–0 ✓    0–2      1–3      0–4`,
    `perhaps vs maybe       1–0   0–0      1–4      5–0 ✓    0–3`,
    `; vs :                 2–0   4–0 ✓    5–0 ✓    3–0 ✓    3–0 ✓`,
    `Points                       2        2        4        3`,
    `Striking (no points)   Note  Ashdown  Ellery   Okafor   Quill`,
    `shew vs show *         1–0   0–2      0–2      3–0 ✓    0–2`,
    `✓ favours the same form as the note   * you didn't line this up`,
  ]
}
