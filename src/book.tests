import ./view { Player }

test "a case enters the book with its first row or its first verdict, and by nothing else" {
  (keys, is_entered) = each(("/till\r", true), ("vt", true), ("1/zebra\rw?v", false))
  var player = Player(12)
  _ = player.press(keys)
  expect player.app.book.entries.has(12) == is_entered
}

test "the book keeps each verdict with the sheet that it had, and the next note's sheet" {
  var player = Player(12)
  _ = player.press("/till\rvt/among\rn/perhaps\r")
  book = player.app.book
  [ruling] = book.rulings(12) else panic("{book.rulings(12)}")
  expect ruling.verdict == :too_thin and ruling.outcome == :rightly_declined
  expect ruling.small_habits.size == 6 and ruling.small_habits.has(:amongst)
  expect book.sheet(12, 0) == [:till] and book.sheet(12, 1) == [:maybe]
}

test "lining up a habit that's already on the sheet isn't a change" {
  var player = Player(12)
  _ = player.press("/till\r")
  before = player.app.book
  _ = player.press("/till\r/until\r")
  expect player.app.book == before
}

test "a row or a verdict brings its case to the front" {
  var book = Book()
  for number in [5, 3, 9] { book.add_row(number, "", :till) }
  expect book.numbers() == [9, 3, 5]
  book.add_row(5, "", :upon)
  expect book.numbers() == [5, 9, 3]
  book.add_ruling(3, "", :too_thin, :too_cautious, [])
  expect book.numbers() == [3, 5, 9]
}
