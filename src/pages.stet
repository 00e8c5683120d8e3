// The pages that the player reads: the briefing, and each writer's letters.
import extra/tui { Color, Run, Style }
import ./affairs { Affair }
import ./casefile { note_count }
import ./cast { Cast }
import ./document { Token }
import ./evidence { margin }
import ./habits { Habit, Seat, writer_count }
import ./hearing { Outcome, full_credit }
import ./layout { Line, bold, dim, paragraph, run }

const writer_colors: [Color; writer_count] = [:cyan, :green, :magenta, :numbered(33)]

pub fn writer_style(seat: Seat) -> Style { Style { color: writer_colors[seat], bold: true } }

// Colours either form of the habits in `marked`.
pub fn token_style(token: Token, marked: [Habit]) -> Style {
  if Habit.of_word(token.word) is some(habit) and marked.has(habit) {
    Style { color: if habit.kind is :small { :yellow } else { :red }, bold: true, underline: true }
  } else {
    Style {}
  }
}

fn introduction(cast: Cast, seat: Seat) -> Line {
  writer = cast.writers[seat]
  [run(writer.name(), writer_style(seat)), run(", {writer.role}")]
}

fn topic(title: Str, text: Str, width: Size) -> List<Line> {
  tui.wrap([run("{title} ", bold), run(text)], width)
}

pub fn briefing(affair: Affair, width: Size) -> List<Line> {
  var lines = paragraph(
    "{affair.summary} You are the court's language consultant. Each of {note_count} unsigned notes was written by one of the four people whose letters are on file.",
    width,
  )
  lines.push([])
  lines += topic(
    "Striking habits,",
    "such as \"thru\" or \"!!\", are easy to copy and score nothing. Some notes are imitations.",
    width,
  )
  lines += topic(
    "Small habits,",
    "such as \"whilst\" for \"while\" or \":\" for \";\", stay with a writer, who slips into the other form now and then, even in an imitation. Each habit gives 1 point to every writer whose letters favour the same form as the note, by using it more often than its rival. A tie favours neither.",
    width,
  )
  lines += topic(
    "The margin is {margin} points.",
    "Name a writer who leads all the others by {margin} or more. If nobody does, say that the evidence is too thin.",
    width,
  )
  lines += topic(
    "Credit",
    "goes by the counts that you can see: {full_credit} for that verdict, {Outcome.lucky_guess.credit} for a lucky guess, {Outcome.too_cautious.credit} for needless caution and {Outcome.wrongly_accused.credit} for accusing the innocent.",
    width,
  )
  lines
}

pub fn letters(cast: Cast, seat: Seat, marked: [Habit], width: Size) -> List<Line> {
  var lines: List<Line> = [introduction(cast, seat)]
  for at, letter in cast.samples[seat] {
    title = "── Letter {at + 1} of {cast.samples[seat].size} "
    lines.push([run(title + "─".repeat(width - title.char_count()), dim)])
    lines += layout.set(letter, width, word => token_style(letter.tokens[word], marked))
  }

  lines
}
