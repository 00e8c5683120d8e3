// What the screen reveals after a verdict, and at the end, has to be what really happened.
import ./casefile { Case, CaseNumber, Note }
import ./cast { Writer }
import ./hearing { Verdict }
import ./shelf { FakeShelf, Shelf }
import ./testing/keys { decline_all, judge_notes, verdict_keys }
import ./testing/player { Player }
import ./testing/screens { prose }

with Shelf = FakeShelf {}

fn expected_outcome(note: Note, verdict: Verdict) -> (Str, Int) {
  match (verdict, note.evidence.finding()) {
    (:too_thin, none) => ("Rightly declined", 10)
    (:too_thin, some(_)) => ("Too cautious", 3)
    (:name(seat), _) if seat != note.author => ("Wrongly accused", 0)
    (:name(_), none) => ("A lucky guess", 3)
    (:name(_), some(_)) => ("Well named", 10)
  }
}

test "each tally and the summary give the real authors, models and credit" (
  number: CaseNumber,
  verdicts: [Verdict; 8],
) {
  set_time_limit(120s)
  case = Case(number)
  writers = case.cast.writers
  var player = Player(number, (72, 60)), total = 0, rows = ""
  for at, verdict in verdicts {
    note = case.notes[at]
    (title, credit) = expected_outcome(note, verdict)
    total += credit

    var headline = "{title}, +{credit}. {writers[note.author].name()} wrote it"
    rows.add("Note {at + 1} {title} +{credit} by {writers[note.author].surname}")
    if note.model is some(model) {
      headline.add(", imitating {writers[model].name()}")
      rows.add(", imitating {writers[model].surname}")
    }

    if verdict is :name(seat) and credit == 0 {
      headline.add("; you named {writers[seat].surname}")
    }

    rows.add(" ")

    tally = prose(player.press(verdict_keys(verdict)))
    expect tally.contains("{headline}. ") and tally.contains(" Credit {total} ")
    _ = player.press("n")
  }

  screen = prose(player.press(""))
  expect screen.contains("Case closed: {total} of 80. ")
  expect screen.contains(". {rows}Their habits, all along")
}

// A writer's two striking habits may be named in either order.
fn true_entries(writer: Writer) -> List<Text> {
  var striking = List<Str>(), small = List<Str>()
  for habit in Habit.all {
    is_quirk = writer.style.quirks.has(habit)
    if habit.kind is :small {
      small.push(if is_quirk { habit.rival } else { habit.usual })
    }

    if habit.kind is :striking and is_quirk { striking.push(habit.rival) }
  }

  [first, second] = striking else panic("{writer.surname} is known for {striking}")
  forms = small.join(" ").replace("mr", "Mr")
  [(first, second), (second, first)].map(
    ((a, b)) => "{writer.name()}, known for \"{a}\" and \"{b}\" {forms} "
  )
}

test "the summary lists the habits that each writer had from the start" (number: CaseNumber) {
  set_time_limit(120s)
  var player = Player(number, (72, 60))
  screen = prose(player.press(decline_all))
  for writer in Case(number).cast.writers {
    expect true_entries(writer).any(entry => screen.contains(entry))
  }
}

// The summary's lines, without the title bar, the tabs, the key hints or blank lines.
fn summary_of(number: CaseNumber) -> List<Text> {
  var player = Player(number, (80, 60))
  lines = player.press(decline_all).lines().map(line => Text(line.trim()))
  lines[2..lines.size - 1].filter(line => not line.is_empty())
}

// The lines between a writer's small habits and the next writer.
fn slips_of(summary: [Text], surname: Str) -> List<Text> {
  at = summary.find_where(line => line.contains(" {surname}, known for "))
    else panic("no {surname}")
  below = summary[at + 2..]
  copy below[..below.find_where(line => line.contains(", known for ")) else below.size]
}

test "in case 1, Kettle and Larkspur slipped, and a tie or an unused habit gets no line" {
  summary = summary_of(1)
  expect slips_of(summary, "Ashdown").is_empty() and slips_of(summary, "Ibbot").is_empty()
  expect slips_of(summary, "Kettle") == [`Slipped in the letters: "Mr" 2, "Mr." 0`]
  expect slips_of(summary, "Larkspur") == [
    `Slipped in the letters: "although" 3, "though" 2`,
    `Slipped in the letters: "to-day" 3, "today" 1`,
  ]
}

test "in case 3, Corvin and Okafor slipped, and the smallest screen scrolls to both" {
  corvin = `Slipped in the letters: "grey" 1, "gray" 0`
  okafor = `Slipped in the letters: ":" 2, ";" 1`
  summary = summary_of(3)
  expect slips_of(summary, "Corvin") == [corvin] and slips_of(summary, "Okafor") == [okafor]
  expect summary.count(line => line.contains("Slipped")) == 2

  var player = Player(3, (72, 18))
  screen = player.press(decline_all + "jjjj")
  expect screen.contains(corvin) and screen.contains(okafor)
}

test "in case 2, nobody's letters lean against a habit" {
  expect summary_of(2) == [
    "Case closed: 38 of 80. The usher would like a word about your fee.",
    "Note 1  Too cautious      +3  by Ibbot",
    "Note 2  Too cautious      +3  by Corvin",
    "Note 3  Too cautious      +3  by Corvin, imitating Ashdown",
    "Note 4  Rightly declined +10  by Ibbot",
    "Note 5  Rightly declined +10  by Ibbot",
    "Note 6  Too cautious      +3  by Ashdown, imitating Corvin",
    "Note 7  Too cautious      +3  by Ashdown, imitating Ibbot",
    "Note 8  Too cautious      +3  by Corvin, imitating Ashdown",
    "Their habits, all along",
    `Edith Ashdown, known for "!!" and "&"`,
    "while among toward upon though till maybe since gray today Mr. :",
    `Bram Corvin, known for "nite" and "beleive"`,
    "while amongst toward on although till maybe since gray to-day Mr ;",
    `Greta Ibbot, known for "thru" and "shew"`,
    "whilst among toward on although until perhaps since gray to-day Mr. :",
    `Ada Marlow, known for "..." and "verry"`,
    "whilst among toward upon although until maybe because gray today Mr ;",
  ]
}

test "only the summary tells of a slip, even once the case is over" {
  var player = Player(1, (80, 60))
  _ = player.press(each("", "vty", decline_all))
  for keys in ["?", "1", "2", "3", "4", "/though\r", "w"] {
    expect not player.press(keys).contains("Slipped")
  }
}

test "a case ends with a summary, and then another begins" {
  var player = Player(5)
  screen = player.press(decline_all)
  thin = Case(5).notes.count(note => note.evidence.finding() is none)
  expect screen.contains("Case closed: {10 * thin + 3 * (8 - thin)} of 80.")
  expect screen.count("Rightly declined") == thin and screen.count("Too cautious") == 8 - thin
  expect player.press("ny").contains("(1 of 8)") and player.app.hearing.credit() == 0
}

test "declining every note of case 12 is right for notes 1, 2 and 4" {
  var player = Player(12)
  screen = prose(player.press(decline_all))
  expect screen.contains("Case closed: 45 of 80.")
  expect [1, 2, 4].all(note => screen.contains("Note {note} Rightly declined"))
  expect screen.count("Rightly declined") == 3
}

test "the summary's remark goes by the credit, from a framed report down to the usher" {
  (verdicts, headline) = each(
    ("322tt112", "80 of 80. The judge has had your report framed."),
    ("t22tt11t", "66 of 80. The court thanks you, and means it."),
    ("122tt11t", "63 of 80. The court thanks you, and will seek a second opinion."),
    ("322t4444", "40 of 80. The court thanks you, and will seek a second opinion."),
    ("t44tttt2", "39 of 80. The usher would like a word about your fee."),
  )
  var player = Player(2)
  expect player.press(judge_notes(verdicts))
    .lines()[2]
    .trim()
    .starts_with("Case closed: {headline}")
}
