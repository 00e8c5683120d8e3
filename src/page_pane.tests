import ./shelf { FakeShelf, Shelf }
import ./testing/keys { decline_all, page_down, page_up }
import ./testing/player { Player }
import ./testing/screens { prose }
import ./view { frame_columns }

with Shelf = FakeShelf {}

test "j scrolls to the last letter, and another page starts at the top" {
  var player = Player(1)
  expect not player.press("1").contains("Letter 3 of 3")
  expect player.press("jjjjjj").contains("Letter 3 of 3")
  expect player.press("2").contains("Letter 1 of 3")
}

test "on the smallest screen, either pair of keys scrolls past every line of a page, and back" {
  (forward, back) = each(("j", "k"), (page_down, page_up))
  keys = each("?", "1", "/the\r", "vty", decline_all)
  var player = Player(12, (72, 18))
  top = player.press(keys)
  var seen = prose(top)
  for _ in 0..40 { seen.add(prose(player.press(forward))) }
  for line in page_lines(player.app, 72 - frame_columns) {
    expect seen.contains(prose(line.map(part => part.text).join("")))
  }

  expect player.press(back.repeat(40)) == top
}
