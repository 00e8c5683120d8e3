// People pass case numbers to each other, so a number has to keep giving the same puzzle. Only the
// wording of its sentences may change.
import codec
import sha256
import ./casefile { Case, CaseNumber }
import ./document { Document }
import ./habits { Habit }

fn habit_counts(document: Document) -> Text {
  Habit.all.map(habit => "{document.count(habit.usual)}-{document.count(habit.rival)}").join(" ")
}

// Everything about a case that its solution depends on, and the solution.
fn puzzle(number: CaseNumber) -> Text {
  case = Case(number)
  var lines: List<Text> = [case.affair.title]
  for seat, writer in case.cast.writers {
    forms = Habit.all.map(habit => Text(habit.word(writer.style.preference(habit))))
    lines.push("{writer.name()}, {writer.role}: {forms.join(" ")}")
    lines += case.cast.samples[seat].map(letter => habit_counts(letter))
  }

  for note in case.notes {
    verdict = if note.evidence.finding() is some(seat) { "name {seat}" } else { "too thin" }
    lines.push("by {note.author} as {note.model else note.author}, {verdict}")
    lines.push(habit_counts(note.text))
  }

  lines.join("\n")
}

// To see what moved, run `stet eval src/case_numbers.tests --since HEAD 'puzzle(each(1..=200))'`.
test "cases 1 to 200 keep their writers, habits, counts, authors and verdicts" {
  set_time_limit(120s)
  var hash = sha256.Sha256.new()
  for number in 1..=200 { hash.add(puzzle(number)) }
  expect codec.hex(hash.digest())
    == "46e2da69b1c3f997c1b7af5b5b1f5dd1b4fabc1f9ddfa8097614bc61b8044e98"
}
