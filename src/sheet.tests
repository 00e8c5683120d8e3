import ./shelf { FakeShelf, Shelf }
import ./testing/player { Player }

with Shelf = FakeShelf {}

test "the sheet collects the note's habits as they're lined up, and no others" {
  var player = Player(3)
  clues = player.app.hearing.evidence().clues
  absent = Habit.all.first_where(habit => clues.all(clue => clue.habit != habit)) else panic("none")
  expect player.press("/{absent.usual}\r/the\rw").contains("Nothing yet")
  for at, clue in clues {
    screen = player.press("/{clue.habit.usual}\r/{clue.habit.rival}\rw")
    expect screen.lines().count(line => line.contains("–") and line.contains(" vs ")) == at + 1
  }
}
