// The colours that several parts of the screen share.
import extra/tui { Color, Style }
import ./document { Token }
import ./habits { Habit, Seat, writer_count }
import ./hearing { Outcome }

pub const warning = Style { color: :red, bold: true }

const writer_colours: [Color; writer_count] = [:cyan, :green, :magenta, :numbered(33)]

pub fn writer_style(seat: Seat) -> Style { Style { color: writer_colours[seat], bold: true } }

// Colours either form of the habits in `marked`.
pub fn token_style(token: Token, marked: [Habit]) -> Style {
  if Habit.of_word(token.word) is some(habit) and marked.has(habit) {
    Style { color: if habit.kind is :small { :yellow } else { :red }, bold: true, underline: true }
  } else {
    Style {}
  }
}

pub table outcome_style(outcome: Outcome) -> Style {
  :identified or :rightly_declined => Style { color: :green, bold: true }
  :lucky_guess or :too_cautious    => Style { color: :yellow, bold: true }
  :wrongly_accused                 => Style { color: :red, bold: true }
}
