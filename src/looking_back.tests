// Going back to an earlier note with p, and forward again with n.
import ./shelf { FakeShelf, Shelf }
import ./testing/keys { decline_all }
import ./testing/player { Player }
import ./testing/screens { labels }

with Shelf = FakeShelf {}

test "p shows the tally as it was at the verdict, and nothing there changes the book" {
  var player = Player(12)
  tally = player.press("/till\rvty")
  sheet = player.press("n/perhaps\rw")
  book = player.app.book
  expect tally.contains("(1 of 8)") and tally.contains("Rightly declined, +10")
  expect labels(tally).size == 6
  expect labels(tally).filter(label => not label.ends_with("*")) == ["till vs until"]
  for keys in ["p", "/among\rw", "v", "p"] { expect player.press(keys) == tally }

  expect sheet.contains("(2 of 8)") and labels(sheet) == ["perhaps vs maybe"]
  for keys in ["n", "n"] { expect player.press(keys) == sheet }

  expect player.app.book == book
}

test "p on note 1 doesn't even turn the page" {
  var player = Player(12)
  letters = player.press(each("", "vty", "vtynp") + "1j")
  expect player.press("p") == letters
}

test "p goes from the summary to note 1, and n back again, with the whole case's credit on top" {
  var player = Player(2)
  summary = player.press(decline_all)
  for note in reverse 1..9 {
    screen = player.press("p")
    expect screen.contains("({note} of 8)") and screen.contains("Credit 38")
    expect screen.contains(if note is 4 | 5 { "Rightly declined, +10" } else { "Too cautious, +3" })
  }

  for note in 2..=8 { expect player.press("n").contains("({note} of 8)") }

  expect player.press("n") == summary
}

test "the smallest screen shows p among all of its key hints" {
  var player = Player(12, (72, 18))
  screen = player.press(each("", "vty", "vtyn", decline_all, decline_all + "p"))
  expect screen.contains("p back") and screen.trim_end().ends_with("q quit")
}
