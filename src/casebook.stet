// The casebook's lines: how the player has fared over all cases, and a row for each.
import extra/tui { Run }
import ./book { Book }
import ./casefile { CaseNumber, note_count }
import ./colours { outcome_style }
import ./figures { Miss, most_missed, verdict_count }
import ./hearing { Outcome }
import ./layout { Line, bold, dim, run }

const title_width = 17
const credit_width = 2

// What's shown above the list of cases.
pub fn heading(book: Book) -> List<Line> {
  var lines: List<Line> = [
    [run("Verdicts", bold)],
    [verdicts(book, :identified), run(", "), verdicts(book, :rightly_declined)],
    [
      verdicts(book, :lucky_guess),
      run(", "),
      verdicts(book, :too_cautious),
      run(", "),
      verdicts(book, :wrongly_accused),
    ],
  ]

  misses = most_missed(book)
  if not misses.is_empty() { lines += [[], [run("Habits to look out for", bold)]] }
  lines += misses.map(miss => miss_line(miss))
  lines.push([])
  lines
}

fn verdicts(book: Book, outcome: Outcome) -> Run {
  count = verdict_count(book, outcome)
  text = match outcome {
    :identified => "{count} well named"
    :rightly_declined => "{count} rightly declined"
    :lucky_guess => "{count} lucky {if count == 1 { "guess" } else { "guesses" }}"
    :too_cautious => "{count} too cautious"
    :wrongly_accused => "{count} wrongly accused"
  }

  run(text, outcome_style(outcome))
}

fn miss_line(miss: Miss) -> Line {
  (usual, rival) = (miss.habit.spelling(:usual), miss.habit.spelling(:rival))
  [run("{usual} vs {rival}: missed {miss.missed} of {miss.met}")]
}

// `digits` is the length of the longest number in the list. Only the title gives way to `width`.
pub fn row(book: Book, number: CaseNumber, digits: Size, width: Size) -> Line {
  entry = book.entries[number]
  fooling = figures.fooling(entry)
  before: Line = [run("Case {"{number}".pad_end(digits)}  ")]
  after: Line = [
    run("  {entry.rulings.size} of {note_count}  "),
    run("Credit ", dim),
    run("{figures.credit(entry)}".pad_end(credit_width)),
    run("  Fooled by ", dim),
    run("{fooling.fooled} of {fooling.imitations}"),
  ]

  room = min(width - (before + after).sum(part => part.text.size), title_width)
  before + [run(entry.title.first_bytes(room).pad_end(room), bold)] + after
}
