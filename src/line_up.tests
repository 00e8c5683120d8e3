import ./shelf { FakeShelf, Shelf }
import ./testing/player { Player }
import ./testing/screens { cells }

with Shelf = FakeShelf {}

test "a line-up has one line for each use that it counts" {
  habit = each(Habit.all)
  var player = Player(2, (80, 100))
  screen = player.press("/{habit.rival}\r")
  (usual, rival) = (habit.spelling(:usual), habit.spelling(:rival))
  is_usual_first = screen.contains("  {usual} vs ")
  label = if is_usual_first { "{usual} vs {rival}" } else { "{rival} vs {usual}" }

  var sources: List<Text> = ["Note"]
  sources += player.app.hearing.cast().writers.map(writer => writer.surname)
  for at, source in sources {
    counted = cells(screen, label)[at]
      .split_text("–")
      .map(number => number.to_int() else panic("{number}"))
      .sum()
    expect screen.lines().count(line => line.starts_with("  {source} ")) == counted
  }
}

test "in case 12, the line-up of \"till\" has the row that README.md quotes" {
  var player = Player(12, (80, 100))
  screen = player.press("/till\r")
  expect cells(screen, "A small habit") == ["Note", "Ashdown", "Ellery", "Okafor", "Quill"]
  expect cells(screen, "till vs until") == ["1–0", "4–0", "0–2", "1–3", "0–4"]
}

test "any word can be looked up, with or without capitals" {
  var player = Player(1)
  expect cells(player.press("/DEAR\r"), "dear") == ["0", "3", "3", "3", "3"]
  expect cells(player.press("/ jackdaw \r"), "jackdaw") == ["0", "0", "0", "0", "0"]
  expect player.press("/{"w".repeat(500)}\r").contains("www… 0")
}

// What's drawn under the first letter of "Note" and of each surname, in a line-up of case 12. This
// goes by the frame's cells, and doesn't work out how wide any text is.
fn under_headings(frame: tui.Frame) -> List<Text> {
  lines = frame.text().lines().map(line => Text(line))
  row = lines.find_where(line => line.contains(" habit ")) else panic("no table in {lines}")
  ["Note", "Ashdown", "Ellery", "Okafor", "Quill"].map(heading => {
    column = lines[row].cut_text(heading).0.size
    var left_side = tui.Frame.new((column + 1, frame.rows))
    left_side.put_frame(0, 0, frame)
    left_side.put(0, row + 1, ".".repeat(column - 1), Style {})
    Text(left_side.text().lines()[row + 1].trim_chars("."))
  })
}

test "in case 12, the zeros for a word in wide characters start under their headings" {
  var player = Player(12)
  _ = player.press("/{each("zebra", "漢", "😀")}\r")
  expect under_headings(player.frame()) == [" 0", " 0", " 0", " 0", " 0"]
}

// A run of one mark is a single token, and 30 of them are too wide for their column.
type Repeats = Int where 1 <= it <= 30

fn expect_counts_under_headings(typed: Str) {
  var player = Player(12, (72, 18))

  // If what's pasted isn't one token, the table for "the" stays.
  _ = player.press("/the\r/\x1b[200~{typed}\x1b[201~\r")
  expect under_headings(player.frame()).all(cells => cells.bytes is [' ', '0'..='9'])
}

test "each count starts under its heading, whatever was typed" (char: Char, repeats: Repeats) {
  set_time_limit(120s)
  expect_counts_under_headings("{char}".repeat(repeats))
}

// Drawn characters are seldom of these kinds.
test "counts stay under their headings for wide, combining, invisible, control and flag characters" {
  char = each("漢", "😀", "é", "\u{301}", "\u{200d}", "\u{fe0f}", "\u{202e}", "\u{ad}", "\x01", "🇦")
  expect_counts_under_headings(char.repeat(each(1, 2, 11, 12, 23)))
}
