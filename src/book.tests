import ./shelf { FakeShelf, Shelf }
import ./testing/keys { decline_all, decline_notes }
import ./testing/player { Player }

with Shelf = FakeShelf {}

test "a case enters the book with its first row or its first verdict, and by nothing else" {
  (keys, is_entered) = each(("/till\r", true), ("vty", true), ("1/zebra\rw?v", false))
  var player = Player(12)
  _ = player.press(keys)
  expect player.app.book.entries.has(12) == is_entered
}

test "the book keeps each verdict with the sheet that it had, and the next note's sheet" {
  var player = Player(12)
  _ = player.press("/till\rvty/among\rn/perhaps\r")
  book = player.app.book
  [ruling] = book.rulings(12) else panic("{book.rulings(12)}")
  expect ruling.verdict == :too_thin and ruling.outcome == :rightly_declined
  expect ruling.small_habits.size == 6 and ruling.small_habits.has(:amongst)
  expect book.sheet(12, 0) == [:till] and book.sheet(12, 1) == [:maybe]
}

test "the book keeps whom each note imitates, once it has a verdict" {
  var player = Player(12)
  _ = player.press(decline_notes(6) + "/while\r")
  expect player.app.book.rulings(12).map(ruling => ruling.guise)
    == [:own, :own, :own, :imitating(0), :imitating(0), :imitating(1)]
}

test "lining up a habit that's already on the sheet isn't a change" {
  var player = Player(12)
  _ = player.press("/till\r")
  before = player.app.book
  _ = player.press("/till\r/until\r")
  expect player.app.book == before
}

test "a row or a verdict brings its case to the front" {
  var book = Book()
  for number in [5, 3, 9] { book.add_row(number, "", :till) }
  expect book.numbers() == [9, 3, 5]
  book.add_row(5, "", :upon)
  expect book.numbers() == [5, 9, 3]
  book.add_ruling(3, "", :too_thin, :too_cautious, [], :own)
  expect book.numbers() == [3, 5, 9]
}

test "the game may quit with a book that has the same verdicts, and at least the same rows" {
  (keys, may_quit) = each(
    ("/till\r/while\rvtyn/perhaps\r", true),
    ("/while\r/among\r/till\rvtyn/perhaps\rv1y", true),
    ("/till\r/while\rv1yn/perhaps\r", false),
    ("/till\rvtyn/perhaps\r", false),
    ("/till\r/while\rvtynvty", false),
    ("/till\r/while\r/perhaps\r", false),
    ("", false),
  )
  var mine = Player(12), theirs = Player(12)
  _ = mine.press("/till\r/while\rvtyn/perhaps\r")
  _ = theirs.press(keys)
  expect mine.app.book.may_quit_with(theirs.app.book) == may_quit
}

test "a book may overwrite another only if it has the same rulings, and the open sheets' rows" {
  (keys, may_overwrite) = each(
    ("", true),
    ("/while\r/till\r", true),
    ("/till\r/while\rvtyn/perhaps\r", true),
    ("/while\r/till\rvty", false),
    ("/till\rvty", false),
    ("/till\r/while\rv1y", false),
    ("/till\r/while\rvtyn/while\r", false),
    ("/till\r/while\rvtynvty", false),
  )
  var mine = Player(12), theirs = Player(12)
  _ = mine.press("/till\r/while\rvtyn/perhaps\r")
  _ = theirs.press(keys)
  expect mine.app.book.may_overwrite(theirs.app.book) == may_overwrite
}

test "an unfinished case reopens on the sheet of its first note without a verdict" {
  (played, onward) = each(("/till\r", "w"), ("vty", "n"), ("/till\rvtyn/perhaps\rp1", "n"))
  var player = Player(12)
  _ = player.press(played)
  var again = Player(12, book: player.app.book)
  expect again.press("") == player.press(onward)
  for keys in ["p", "1", "2", "3", "4", "n"] { expect again.press(keys) == player.press(keys) }

  expect again.app.book == player.app.book
}

test "a finished case reopens on its summary, and can't be played again" {
  var player = Player(2)
  summary = player.press(decline_all)
  var again = Player(2, book: player.app.book)
  expect again.press("") == summary
  for _ in 0..8 { expect again.press("pv") == player.press("p") }

  expect again.app.book == player.app.book
}

test "a case that isn't in the book opens on the rules, and a new case keeps the book" {
  var player = Player(2)
  expect player.press(decline_all + "ny").contains("The margin is 2 points.")
  expect player.app.book.verdicts(2).size == 8
  var other = Player(12, book: player.app.book), fresh = Player(12)
  expect other.press("") == fresh.press("")
}

test "the case to go on with is the unfinished one that changed last" {
  var book = Book()
  expect book.last_unfinished() is none
  for number in [5, 3, 9] { book.add_row(number, "", :till) }
  for number in [9, 3, 5] {
    for _ in 0..8 {
      expect book.last_unfinished() == number
      book.add_ruling(number, "", :too_thin, :too_cautious, [], :own)
    }
  }

  expect book.last_unfinished() is none
}

test "a random case passes over those in the book" {
  var book = Book()
  for number in [4, 1, 2, 99_999] { book.add_row(number, "", :till) }
  (drawn, number) = each((0, 3), (1, 5), (2, 6), (99_994, 99_998))
  Random.below.answer_next(drawn)
  expect book.random_number() == number
}
