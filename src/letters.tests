import ./shelf { FakeShelf, Shelf }
import ./testing/player { Player }
import ./testing/screens { prose }

with Shelf = FakeShelf {}

test "a writer's key shows every word of their letters" {
  seat = each(0..4)
  var player = Player(1, (each(72, 80, 150), 60))
  screen = prose(player.press("{seat + 1}"))
  for letter in player.app.hearing.cast().samples[seat] {
    expect screen.contains(prose(letter.text()))
  }
}
