import ./shelf { FakeShelf, Shelf }
import ./testing/keys {
  decline_all, down, escape, judge_notes, left, page_down, page_up, right, up,
}
import ./testing/player { Player }
import ./testing/screens { case_rows, casebook_lines, prose }

with Shelf = FakeShelf {}

// Three verdicts into case 12.
fn first_sitting() -> Player {
  var player = Player(12, (72, 18))
  _ = player.press("/till\rvtyn/perhaps\rv1ynv3y")
  player
}

// And then on the summary of case 2.
fn second_sitting() -> Player {
  var player = Player(2, (72, 18), first_sitting().app.book)
  _ = player.press(decline_all)
  player
}

test "a new book has New case, no other rows and no habits" {
  var player = Player(1, (72, 18))
  expect casebook_lines(player.press("3/zebra\rb")) == [
    "Verdicts",
    "0 well named, 0 rightly declined",
    "0 lucky guesses, 0 too cautious, 0 wrongly accused",
    "New case",
  ]
}

test "habits that tie are in the summary's order, and only three are listed" {
  var player = first_sitting()
  expect casebook_lines(player.press("b"))[4..] == [
    "while vs whilst: missed 2 of 2",
    "among vs amongst: missed 2 of 2",
    "on vs upon: missed 2 of 2",
    "New case",
    "Case 12 The Paste Tiara 3 of 8 Credit 13 Fooled by 0 of 0",
  ]
}

test "the figures cover every case, and the last changed is listed first" {
  var player = second_sitting()
  expect casebook_lines(player.press("b")) == [
    "Verdicts",
    "0 well named, 3 rightly declined",
    "1 lucky guess, 6 too cautious, 1 wrongly accused",
    "Habits to look out for",
    "while vs whilst: missed 8 of 8",
    "among vs amongst: missed 7 of 7",
    "perhaps vs maybe: missed 6 of 7",
    "New case",
    "Case 2 The Regatta Cup 8 of 8 Credit 38 Fooled by 0 of 4",
    "Case 12 The Paste Tiara 3 of 8 Credit 13 Fooled by 0 of 0",
  ]
}

test "a row ends with how many imitations were put down to the writer who was imitated" {
  (number, verdicts, row) = each(
    (2, "32133231", "Case 2  The Regatta Cup    8 of 8  Credit 26  Fooled by 4 of 4"),
    (2, "322tt112", "Case 2  The Regatta Cup    8 of 8  Credit 80  Fooled by 0 of 4"),
    (12, "ttt122t2", "Case 12  The Paste Tiara    8 of 8  Credit 36  Fooled by 2 of 4"),
  )
  var player = Player(number, (72, 18))
  expect case_rows(player.press(judge_notes(verdicts) + "b")) == [row]
}

test "an unfinished case's figure counts a note only once it has a verdict" {
  var player = Player(12, (72, 18))
  _ = player.press("/till\r")
  figures = ["0 of 0", "0 of 0", "0 of 0", "0 of 0", "1 of 1", "1 of 2", "2 of 3"]
  for at, key in "ttt122t".char_list() {
    expect case_rows(player.press("b"))[0].ends_with("Fooled by {figures[at]}")
    _ = player.press("b" + judge_notes("{key}"))
  }
}

test "Fooled starts in the same column, whatever the credit" {
  var first = Player(3)
  _ = first.press(decline_all)
  var player = Player(1, (72, 18), first.app.book)
  expect case_rows(player.press(judge_notes("33333333") + "b")) == [
    "Case 1  The Golden Trowel  8 of 8  Credit 0   Fooled by 1 of 4",
    "Case 3  The Golden Trowel  8 of 8  Credit 38  Fooled by 0 of 5",
  ]
}

test "the longest case number costs the row only some of its title" {
  var player = Player(Int.max_value(), (72, 18))
  [row] = case_rows(player.press(judge_notes("44444444") + "b")) else panic("not one row")
  expect row.starts_with("Case 9223372036854775807  The ")
  expect row.ends_with("  8 of 8  Credit 23  Fooled by 2 of 4")
}

test "titles are cut only as far as the longest number needs, even beside a scrollbar" {
  (digits, columns) = (each(2..=19), each(72, 80, 120))
  var book = Book()
  for number in 1..20 { book.add_row(number, "The Comet Medal", :till) }
  longest = 10.pow(digits - 1) + 20
  book.add_ruling(longest, "The Golden Trowel", :name(1), :identified, [], :imitating(0))
  var player = Player(20, (columns, 18), book)
  rows = case_rows(player.press("b"))
  room = min(columns - 48 - digits, 17)
  title = "The Golden Trowel"[..room]
  expect rows[0].starts_with("Case {longest}  {title}  1 of 8  Credit 10  Fooled by 0 of 1")
  for row in rows[1..] {
    expect row[digits + room + 7..].starts_with("  0 of 8  Credit 0   Fooled by 0 of 0")
  }
}

test "Enter opens the chosen case, which doesn't change the casebook" {
  var player = second_sitting()
  page = player.press("b")
  screen = player.press(down + down + down + "\r")
  expect screen.contains("case 12 ") and screen.contains("(4 of 8)")
  summary = player.press("b" + down + down + up + "\r")
  expect summary.contains("Case closed: 38 of 80.")
  tally = player.press("p")
  expect tally.contains("(8 of 8)") and tally.contains("Too cautious, +3")
  expect player.press("n") == summary and player.press("b") == page

  expect player.press(up + "\r").contains("(1 of 8)")
  expect player.app.hearing.case_number() is not 2 | 12
  expect player.press("b") == page
}

test "b or Esc goes back to the same note, page, cursor and scroll" {
  var player = first_sitting()
  before = player.press(each("1jj", "pp{right}j", "n/the\r" + page_down, "nvty".repeat(5) + "njj"))
  expect player.press("b" + down + "jk" + page_down).contains("Casebook")
  expect player.press(each("b", escape)) == before
}

test "a case opens at the top of its page, however far the last one was scrolled" {
  var player = Player(3, (72, 18), second_sitting().app.book)
  (keys, top) = each<(Text, Text)>(
    ("jjb\r", "You are the court's"),
    (decline_all + "jjb{down}\r", "Case closed"),
    (decline_all + "jjb{down}{down}\r", "Case closed"),
  )
  expect prose(player.press(keys)).contains(top)
}

test "b doesn't open the casebook from a prompt" {
  var player = Player(2)
  expect not player.press(each("v", "vt", "/", decline_all + "n") + "b").contains("Casebook")
}

test "the keys that play a case do nothing in the casebook" {
  var player = first_sitting()
  page = player.press(each("", "n") + "b" + each("", down))
  before = player.app
  var keys: List<Text> = ["\t", left, right, page_up, page_down]
  for char in ' '..='~' {
    if char is not 'b' | 'q' { keys.push("{Char(char)}") }
  }

  for key in keys { expect player.press(key) == page and player.app == before }
}

test "the chosen row stays in view, and the longest fits the smallest screen" {
  var book = Book()
  book.add_row(Int.max_value(), "The Golden Trowel", :till)
  for number in reverse 1..30 {
    book.add_ruling(number, "", :too_thin, :too_cautious, [:till, :upon, :gray], :own)
  }

  var player = Player(40, (72, 18), book)
  top = player.press("b")
  for number in 1..30 { expect player.press(down).contains("Case {number} ") }

  expect player.press(down)
    .contains("Case {Int.max_value()}  The G  0 of 8  Credit 0   Fooled by 0 of 0")
  expect player.press(up.repeat(30)) == top and top.trim_end().ends_with("q quit")
}

test "the smallest screen shows the key b, whoever the writers are" (number: CaseNumber) {
  set_time_limit(120s)
  var player = Player(number, (72, 18))
  expect player.press("").contains("? Rules  b Book")
}
