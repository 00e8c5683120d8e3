import ./shelf { FakeShelf, Shelf }
import ./testing/player { Player }
import ./testing/screens { prose }

with Shelf = FakeShelf {}

test "the first screen has the whole note, and states the margin" {
  var player = Player(each(1..=4))
  screen = prose(player.press(""))
  expect screen.contains(player.app.hearing.note_text().text())
  expect screen.contains("The margin is 2 points.") and screen.contains("accusing the innocent.")
}

test "the rules say that writers slip, and that credit goes by the visible counts" {
  var player = Player(each(1..=4))
  screen = prose(player.press(""))
  expect screen.contains("who slips into the other form now and then, even in an imitation.")
  expect screen.contains("Credit goes by the counts that you can see: 10 for that verdict,")
}
