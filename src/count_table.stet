// Tables of counts, with a column for the note and one for each writer.
import extra/tui { Style }
import ./cast { Cast }
import ./colours { writer_style }
import ./document { Document }
import ./evidence { Clue, Counts, count_in_letters }
import ./habits { Form, Seat, writer_count }
import ./layout { Line, bold, dim, run }

const label_width = 23
const note_width = 6
const writer_width = 9

// `cell` gives the text and style in each writer's column.
pub fn row(label: Str, in_note: Str, style: Style, cell: fn(Seat) -> (Text, Style)) -> Line {
  shown = tui.truncate(label, label_width - 1)
  gap = " ".repeat(label_width - tui.display_width(shown))
  var line: Line = [run(shown + gap + in_note.pad_end(note_width), style)]
  for seat in 0..writer_count {
    (text, cell_style) = cell(seat)
    line += [run(text, cell_style), run(" ".repeat(writer_width - text.char_count()))]
  }

  line
}

pub fn heading(title: Str, cast: Cast) -> Line {
  row(title, "Note", bold, seat => (cast.writers[seat].surname, writer_style(seat)))
}

// The note's own form comes first, so that a clue fits a writer whose first number is the larger.
pub fn leading_form(clue: Clue) -> Form { clue.in_note.favourite() else :usual }

fn label(clue: Clue) -> Text {
  first = leading_form(clue)
  "{clue.habit.spelling(first)} vs {clue.habit.spelling(first.other())}"
}

fn pair(counts: Counts, first: Form) -> Text { "{counts.uses(first)}–{counts.uses(first.other())}" }

pub fn clue_row(clue: Clue) -> Line {
  first = leading_form(clue)
  row(
    label(clue),
    pair(clue.in_note, first),
    Style {},
    seat => (pair(clue.in_letters[seat], first), Style {}),
  )
}

// The same, with a tick for each writer whom the clue fits.
pub fn marked_row(clue: Clue, is_missed: Bool) -> Line {
  first = leading_form(clue)
  row(
    label(clue) + if is_missed { " *" } else { "" },
    pair(clue.in_note, first),
    Style {},
    seat => {
      counts = pair(clue.in_letters[seat], first)
      if clue.fits(seat) { ("{counts} ✓", writer_style(seat)) } else { (counts, dim) }
    },
  )
}

// The counts of a word that isn't a form of any habit.
pub fn word_row(word: Str, note: Document, cast: Cast) -> Line {
  row(
    word,
    "{note.count(word)}",
    Style {},
    seat => ("{count_in_letters(cast.samples[seat], word)}", Style {}),
  )
}
