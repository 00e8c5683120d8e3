import ./book_file { decoded }
import ./shelf { FakeShelf, Shelf }
import ./testing/keys { decline_all, judge_notes }
import ./testing/old_files { finished, old_file, unfinished }
import ./testing/player { Player }

with Shelf = FakeShelf {}

fn played(sittings: [(Int, Text)]) -> Book {
  var book = Book()
  for (number, keys) in sittings {
    var player = Player(number, book: book)
    _ = player.press(keys)
    book = player.app.book
  }

  book
}

test "an old book becomes the one that the same keys give today" {
  (saved, sittings) = each<(Str, List<(Int, Text)>)>(
    (finished, [(3, decline_all), (1, judge_notes("33333333"))]),
    (
      unfinished,
      [
        (2, "/while\r/among\r/perhaps\r"),
        (12, "/till\rvtyn/perhaps\rv1ynv3ynv1yn/while\r/on\r/;\r"),
      ],
    ),
  )
  earlier = decoded(old_file(saved))
  var book = copy earlier
  bring_up_to_date(edit book)
  expect book == played(sittings) and book.numbers() == earlier.numbers()
  expect book.may_overwrite(earlier) and not earlier.may_overwrite(book)
}
