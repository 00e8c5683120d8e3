// The end of a case: how each verdict fared, and the habits that the writers really had.
import extra/tui
import ./casefile { note_count }
import ./cast { Slip }
import ./colours { outcome_style, writer_style }
import ./habits { Habit, Style }
import ./hearing { Hearing, full_credit }
import ./layout { Line, bold, dim, paragraph, run }

const best_credit = note_count * full_credit

table remark(percent: Int) -> Str {
  100     => "The judge has had your report framed."
  80..=99 => "The court thanks you, and means it."
  50..=79 => "The court thanks you, and will seek a second opinion."
  else    => "The usher would like a word about your fee."
}

pub fn page(hearing: Hearing, width: Size) -> List<Line> {
  credit = hearing.credit()
  writers = hearing.cast().writers
  var lines = tui.wrap(
    [
      run("Case closed: {credit} of {best_credit}. ", bold),
      run(remark(100 * credit / best_credit)),
    ],
    width,
  )
  lines.push([])
  for at, outcome in hearing.outcomes() {
    note = hearing.judged_notes()[at]
    var line: Line = [
      run("Note {at + 1}  "),
      run(outcome.title.pad_end(17) + "+{outcome.credit}".pad_start(3), outcome_style(outcome)),
      run("  by "),
      run(writers[note.author].surname, writer_style(note.author)),
    ]

    if note.model is some(model) {
      line += [run(", imitating "), run(writers[model].surname, writer_style(model))]
    }

    lines.push(line)
  }

  lines += [[], [run("Their habits, all along", bold)]]
  for seat, writer in writers {
    striking = writer.style.quirks.filter(habit => habit.kind is :striking)
    lines.push([
      run(writer.name(), writer_style(seat)),
      run(", known for {striking.map(habit => "\"{habit.rival}\"").join(" and ")}"),
    ])
    lines += paragraph(small_habits(writer.style), width, dim)
    for slip in hearing.cast().slips(seat) { lines += paragraph(slip_text(slip), width) }
  }

  lines
}

fn small_habits(style: Style) -> Text {
  Habit.all
    .filter(habit => habit.kind is :small)
    .map(habit => habit.spelling(style.preference(habit)))
    .join(" ")
}

fn slip_text(slip: Slip) -> Text {
  (other, real) = (slip.habit.spelling(slip.real.other()), slip.habit.spelling(slip.real))
  "Slipped in the letters: \"{other}\" {slip.other_uses}, \"{real}\" {slip.real_uses}"
}
