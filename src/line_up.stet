// Lines up every use of a word, and of its rival form, in the note and the known letters.
import extra/tui { Style }
import ./cast { Cast }
import ./colours { writer_style }
import ./count_table
import ./document { Document, Token }
import ./evidence { examine }
import ./habits { Habit }
import ./layout { Line, bold, dim, run }

const source_width = 12
const longest_form = 8

pub fn page(word: Str, note: Document, cast: Cast, width: Size) -> List<Line> {
  var lines = List<Line>(), words = List<Str>()
  if Habit.of_word(word) is some(habit) {
    clue = examine(habit, note, cast.samples)
    first = count_table.leading_form(clue)
    words = [habit.word(first), habit.word(first.other())]
    lines = [count_table.heading("A {habit.kind.name} habit", cast), count_table.clue_row(clue)]
  } else {
    words = [word]
    lines = [count_table.heading("Nobody's habit", cast), count_table.word_row(word, note, cast)]
  }

  lines.push([run("─".repeat(width), dim)])
  lines += uses(words, note, "Note", bold, width)
  for seat, writer in cast.writers {
    for at, letter in cast.samples[seat] {
      lines += uses(words, letter, "{writer.surname} {at + 1}", writer_style(seat), width)
    }
  }

  lines
}

// One line for each use, with the words in a column down the middle.
fn uses(
  words: [Str],
  document: Document,
  source: Str,
  source_style: Style,
  width: Size,
) -> List<Line> {
  room_before = (width - source_width - longest_form) / 2
  var lines = List<Line>()
  for at, token in document.tokens {
    which = words.find(token.word) else continue
    room_after = width - source_width - room_before - token.text.char_count()
    lines.push([
      run(source.pad_end(source_width), source_style),
      run(text_before(document.tokens, at, room_before).pad_start(room_before)),
      run(token.text, Style { color: :yellow, bold: true, reverse: which == 0 }),
      run(text_after(document.tokens, at, room_after)),
    ])
  }

  lines
}

fn space_before(token: Token) -> Str {
  if token.gap is :joined { "" } else { " " }
}

// Context is cut between tokens, since part of a word could look like another form.
fn text_before(tokens: [Token], at: Size, room: Int) -> Text {
  var text = "", whole_words = ""
  for earlier in reverse 0..at {
    longer = "{tokens[earlier].text}{space_before(tokens[earlier + 1])}{text}"
    if tokens[earlier + 1].gap is :new_line or longer.char_count() > room { break }
    text = longer

    // A line shouldn't begin with the comma of a word that didn't fit.
    if earlier == 0 or tokens[earlier].gap is not :joined { whole_words = text }
  }

  whole_words
}

fn text_after(tokens: [Token], at: Size, room: Int) -> Text {
  var text = ""
  for token in tokens[at + 1..] {
    longer = "{text}{space_before(token)}{token.text}"
    if token.gap is :new_line or longer.char_count() > room { break }
    text = longer
  }

  text
}
