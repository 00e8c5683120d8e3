import ./cast { Writer }
import ./document { Document }
import ./evidence { weigh }
import ./habits

fn writer(surname: Str) -> Writer {
  Writer { first_name: "Jo", surname, role: "", style: habits.Style { quirks: [] } }
}

// The tally of a note that Bell wrote in imitation of Cobb.
fn tally_of(text: Str, verdict: Verdict) -> List<Text> {
  letters = [
    "while upon upon till and",
    "whilst whilst while upon until and",
    "while on till & &",
    "",
  ]
  known = letters.map(letter => Document.parse(letter))
  cast = Cast {
    writers: [writer("Ash"), writer("Bell"), writer("Cobb"), writer("Dunn")],
    samples: [[known[0]], [known[1]], [known[2]], [known[3]]],
  }

  document = Document.parse(text)
  note = Note { text: document, evidence: weigh(document, cast.samples), author: 1, model: 2 }
  page(note, verdict, cast, [:whilst], 200)
    .map(line => line.map(part => part.text).join("").trim_end())
}

test "a tally gives the author, the lead and every count" {
  expect tally_of("Whilst upon & until night", :name(2)) == [
    `Wrongly accused, +0. Jo Bell wrote it, imitating Jo Cobb; you named Cobb. Bell leads Ash by 2 (the margin is 2), winning "whilst", "until".`,
    "Small habits           Note  Ash      Bell     Cobb     Dunn",
    "whilst vs while        1–0   0–1      2–1 ✓    0–1      0–0",
    "upon vs on *           1–0   2–0 ✓    1–0 ✓    0–1      0–0",
    "until vs till *        1–0   0–1      1–0 ✓    0–1      0–0",
    "Points                       1        3        0        0",
    "Striking (no points)   Note  Ash      Bell     Cobb     Dunn",
    "& vs and *             1–0   0–1      0–1      2–0 ✓    0–0",
    "✓ favours the same form as the note   * you didn't line this up",
  ]
}

test "a thin note's tally says how it fell short" {
  expect tally_of("upon", :too_thin)[0].starts_with("Rightly declined, +10.")
  expect tally_of("upon", :name(1))[0].ends_with("Ash and Bell are level, and the margin is 2.")
  expect tally_of("whilst until on", :too_thin)[0].ends_with(
    `Bell leads Cobb by only 1 (the margin is 2), winning "whilst", "until" but losing "on".`
  )
}
