// The page of one writer's letters.
import ./cast { Cast }
import ./colours { token_style, writer_style }
import ./habits { Habit, Seat }
import ./layout { Line, dim, run }

pub fn page(cast: Cast, seat: Seat, marked: [Habit], width: Size) -> List<Line> {
  var lines: List<Line> = [introduction(cast, seat)]
  for at, letter in cast.samples[seat] {
    title = "── Letter {at + 1} of {cast.samples[seat].size} "
    lines.push([run(title + "─".repeat(width - title.char_count()), dim)])
    lines += layout.set(letter, width, word => token_style(letter.tokens[word], marked))
  }

  lines
}

fn introduction(cast: Cast, seat: Seat) -> Line {
  writer = cast.writers[seat]
  [run(writer.name(), writer_style(seat)), run(", {writer.role}")]
}
