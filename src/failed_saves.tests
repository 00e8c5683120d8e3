// What the screen says when a save fails, and what q then asks. The shelf is a fake here, and
// quitting.tests has the real one.
import system { FsError }
import ./book { Book }
import ./shelf { FakeShelf, Shelf, Trouble }
import ./testing/keys { decline_all, escape }
import ./testing/player { Player }
import ./testing/screens { prose }

with Shelf = FakeShelf {}

// Keys that make a change, and end on each kind of page.
fn each_page() -> Text {
  each("/till\r", "/till\rw", "vty", "vtyn", "vty1", "vty?", "vtyb", decline_all, "vtyb\r")
}

test "q quits at once if everything is saved" {
  var player = Player(12)
  expect not player.press(each_page()).contains("Not saved") and Shelf.book == player.app.book
  player.session.resize(each((80, 24), (60, 12)))
  _ = player.press("q")
  expect player.session.has_quit()
}

test "after a save fails, every page says so and q asks first, even on a screen that's too small" {
  Shelf.is_broken = true
  var player = Player(12)
  _ = player.press(each_page())
  player.session.resize(each((72, 18), (60, 12)))
  page = player.press("")
  question = player.press("q")
  expect page.contains("Not saved") and question.contains("Not saved")
  expect question.contains("Quit without saving?")
  expect player.press(each("n", escape)) == page and not player.session.has_quit()
  _ = player.press("qy")
  expect player.session.has_quit()
}

test "every reason for a failed save fits above the question, on the smallest screen" {
  Shelf.is_broken = true
  var player = Player(12, (72, 18))
  _ = player.press(each_page())
  var troubles: List<Trouble> = [:not_a_casebook, :damaged, :other_work, :in_use]
  for error in FsError.all { troubles += [:lock(error), :disk(error)] }
  for trouble in troubles {
    Shelf.save.answer_next(:failed(trouble))
    screen = player.press("q")
    expect screen.contains("\n  {trouble.reason()}\n  Quit without saving?")
    expect screen.contains(".lock") == (trouble is :lock(_))
    _ = player.press("n")
  }
}

test "the title bar has room for the warning beside the longest number" {
  Shelf.is_broken = true
  number = Int.max_value() - each(0..8)
  var player = Player(number, (72, 18))
  screen = prose(player.press(decline_all))
  expect screen.contains("case {number} Not saved Credit {player.app.hearing.credit()} ")
}

test "a failed save is tried again only at the next change, which saves other cases' work too" {
  Shelf.is_broken = true
  var player = Player(12)
  _ = player.press("vty")
  Shelf.is_broken = false
  expect player.press("/till\rn/zebra\rb\r").contains("Not saved") and Shelf.book == Book()
  expect not player.press("vty").contains("Not saved")
  expect Shelf.book == player.app.book and Shelf.book.verdicts(12) == [:too_thin]
}
