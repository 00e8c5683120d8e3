import ./shelf { FakeShelf }
import ./testing/player { Player }

with Shelf = FakeShelf {}

test "a screen of any size can be drawn" (columns: u8, rows: u8) {
  var player = Player(1, (Int(columns), Int(rows)))
  _ = player.press("1")
}

test "a small screen asks to be enlarged" {
  var player = Player(1, each((71, 24), (80, 17)))
  expect player.press("").contains("Please enlarge")
}

test "on a wide screen, the note's frame is 100 columns wide and in the middle" {
  var player = Player(12, (140, 24))
  top = player.press("").lines()[1].trim_end()
  expect top.char_count() == 120 and top.trim_start().char_count() == 100
}
