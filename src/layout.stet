// Sets text in lines of a given width.
import extra/tui { Run, Style }
import ./document { Document }

pub type Line = List<Run>

pub const bold = Style { bold: true }
pub const dim = Style { dim: true }

pub fn run(text: Str, style: Style = Style {}) -> Run { Run { text, style } }

pub fn paragraph(text: Str, width: Size, style: Style = Style {}) -> List<Line> {
  tui.wrap([run(text, style)], width)
}

pub data Spot { row: Size, column: Size }

// Returns where each token begins. A mark stays on the same line as the word that it's joined to.
pub fn place(document: Document, width: Size) -> List<Spot> {
  claim result.size == document.tokens.size

  var spots = List<Spot>(), row = 0, column = 0
  for at, token in document.tokens {
    is_full = token.gap is :space and column + 1 + joined_width(document, at) > width
    if token.gap is :new_line or is_full {
      (row, column) = (row + 1, 0)
    } else if token.gap is :space {
      column += 1
    }

    spots.push(Spot { row, column })
    column += token.text.char_count()
  }

  spots
}

fn joined_width(document: Document, start: Size) -> Size {
  var width = document.tokens[start].text.char_count()
  for token in document.tokens[start + 1..] {
    if token.gap is not :joined { break }
    width += token.text.char_count()
  }

  width
}

// `style_at` gives the style of the token at each position.
pub fn set(document: Document, width: Size, style_at: fn(Size) -> Style) -> List<Line> {
  var lines = List<Line>()
  for at, spot in place(document, width) {
    token = document.tokens[at]
    lines.grow_to(spot.row + 1, [])
    if token.gap is :space and spot.column > 0 { lines[spot.row].push(run(" ")) }
    lines[spot.row].push(run(token.text, style_at(at)))
  }

  lines
}
