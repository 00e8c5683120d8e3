// What the screen reveals after a verdict, and at the end, has to be what really happened.
import ./casefile { Case, CaseNumber, Note }
import ./cast { Writer }
import ./hearing { Verdict }
import ./view { Player, prose }

fn keys_for(verdict: Verdict) -> Text {
  if verdict is :name(seat) { "v{seat + 1}" } else { "vt" }
}

fn expected_outcome(note: Note, verdict: Verdict) -> (Str, Int) {
  match (verdict, note.evidence.finding()) {
    (:too_thin, none) => ("Rightly declined", 10)
    (:too_thin, some(_)) => ("Too cautious", 3)
    (:name(seat), _) if seat != note.author => ("Wrongly accused", 0)
    (:name(_), none) => ("A lucky guess", 3)
    (:name(_), some(_)) => ("Well named", 10)
  }
}

test "each tally and the summary give the real authors, models and credit" (
  number: CaseNumber,
  verdicts: [Verdict; 8],
) {
  set_time_limit(120s)
  case = Case(number)
  writers = case.cast.writers
  var player = Player(number, (72, 60)), total = 0, rows = ""
  for at, verdict in verdicts {
    note = case.notes[at]
    (title, credit) = expected_outcome(note, verdict)
    total += credit

    var headline = "{title}, +{credit}. {writers[note.author].name()} wrote it"
    rows.add("Note {at + 1} {title} +{credit} by {writers[note.author].surname}")
    if note.model is some(model) {
      headline.add(", imitating {writers[model].name()}")
      rows.add(", imitating {writers[model].surname}")
    }

    if verdict is :name(seat) and credit == 0 {
      headline.add("; you named {writers[seat].surname}")
    }

    rows.add(" ")

    tally = prose(player.press(keys_for(verdict)))
    expect tally.contains("{headline}. ") and tally.contains(" Credit {total} ")
    _ = player.press("n")
  }

  screen = prose(player.press(""))
  expect screen.contains("Case closed: {total} of 80. ")
  expect screen.contains(". {rows}Their habits, all along")
}

// A writer's two striking habits may be named in either order.
fn true_entries(writer: Writer) -> List<Text> {
  var striking = List<Str>(), small = List<Str>()
  for habit in Habit.all {
    is_quirk = writer.style.quirks.has(habit)
    if habit.kind is :small {
      small.push(if is_quirk { habit.rival } else { habit.usual })
    }

    if habit.kind is :striking and is_quirk { striking.push(habit.rival) }
  }

  [first, second] = striking else panic("{writer.surname} is known for {striking}")
  forms = small.join(" ").replace("mr", "Mr")
  [(first, second), (second, first)].map(
    ((a, b)) => "{writer.name()}, known for \"{a}\" and \"{b}\" {forms} "
  )
}

test "the summary lists the habits that each writer had from the start" (number: CaseNumber) {
  set_time_limit(120s)
  var player = Player(number, (72, 60))
  screen = prose(player.press("vtn".repeat(8)))
  for writer in Case(number).cast.writers {
    expect true_entries(writer).any(entry => screen.contains(entry))
  }
}
