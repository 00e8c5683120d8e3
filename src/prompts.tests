import ./book { Book }
import ./shelf { FakeShelf, Shelf }
import ./testing/keys { decline_all, down, escape, left, page_down, page_up, right, up }
import ./testing/player { Player }
import ./testing/screens { prose }

with Shelf = FakeShelf {}

test "a phrase isn't looked up, and Esc closes the prompt" {
  var player = Player(1)
  expect player.press("/on the\r").contains("Line up one word")
  expect not player.press(escape).contains("Line up one word") and player.app.page is :rules
}

test "looking up nothing closes the prompt, and leaves the page scrolled as it was" {
  var player = Player(12)
  top = player.press("1")
  scrolled = player.press("j")
  expect scrolled != top and player.press("/").contains("Line up one word")
  expect player.press(each("\r", "  \r")) == scrolled and Shelf.save never called
}

test "a verdict can be backed out of, but not given twice or skipped" {
  var player = Player(1)
  expect player.press("nv").contains("t too thin")
  _ = player.press(escape)
  expect player.app.hearing.at == 0 and player.app.hearing.verdicts.is_empty()
  _ = player.press("v2yvtyv3y")
  expect player.app.hearing.verdicts == [:name(1)]
  expect player.press("n").contains("(2 of 8)")
}

test "in case 12, a verdict is asked about first, and only y gives it" {
  var player = Player(12)
  question = player.press("v2")
  expect question.contains("Name Ellery?")
  for key in ["3", "t", "\r", "b", "q"] { expect player.press(key) == question }

  expect player.press(escape).contains("v verdict")
  expect player.press("vt").contains("Declare the evidence too thin?")
  expect player.press("n").contains("v verdict") and Shelf.book == Book()
  expect player.press("v3y").contains("  A lucky guess, +3. ")
}

test "a verdict's question names the verdict that y gives, and shows its keys" {
  (key, question, verdict) = each<(Str, Str, Verdict)>(
    ("1", "Name Ashdown?", :name(0)),
    ("2", "Name Ellery?", :name(1)),
    ("3", "Name Okafor?", :name(2)),
    ("4", "Name Quill?", :name(3)),
    ("t", "Declare the evidence too thin?", :too_thin),
  )
  var player = Player(12, (72, 18))
  expect prose(player.press("v{key}")).ends_with("{question} y yes n Esc back")
  _ = player.press("y")
  expect Shelf.book.verdicts(12) == [verdict]
}

test "at a verdict's question, n or Esc goes back, the page scrolls, and other keys do nothing" {
  var player = Player(12, (72, 18))
  page = player.press("1")
  question = player.press(each("v2", "vt"))
  var keys: List<Text> = ["\r", "\t", left, right, "\x1b[200~y\x1b[201~"]
  for char in ' '..='~' {
    if char is not 'y' | 'n' | 'j' | 'k' { keys.push("{Char(char)}") }
  }

  for key in keys + [up, down] {
    expect player.press(key) == question and not player.session.has_quit()
  }

  for (forward, back) in [("j", "k"), (page_down, page_up)] {
    expect player.press(forward) != question and player.press(back) == question
  }

  expect player.press(each("n", escape)) == page and Shelf.book == Book()
}

test "y gives no verdict while the screen is too small to show the question" {
  var player = Player(12)
  _ = player.press("v2")
  player.session.resize((60, 12))
  expect player.press("y").contains("Please enlarge") and Shelf.book == Book()
}

fn above_bottom_line(screen: Str) -> Str { screen.trim_end().cut_last('\n').0 }

test "n on the summary asks first, and n or Esc goes back to it" {
  var player = Player(2, each((80, 24), (72, 18)))
  summary = player.press(decline_all + each("", "j"))
  question = player.press("n")
  expect question.contains("Start a new case?") and not summary.contains("Start a new case?")
  expect above_bottom_line(question) == above_bottom_line(summary)
  expect player.press(each("n", escape)) == summary
}

test "while the game asks about a new case, its other keys do nothing" {
  // The summary is scrolled partway, so that it could move in either direction.
  var player = Player(2, (72, 18))
  question = player.press(decline_all + "jn")
  var keys: List<Text> = ["\r", "\t", up, down, left, right, page_up, page_down]
  for char in ' '..='~' {
    if char is not 'y' | 'n' { keys.push("{Char(char)}") }
  }

  for key in keys {
    expect player.press(key) == question and not player.session.has_quit()
  }
}

test "however often n is pressed, the summary isn't lost, and y alone doesn't lose it" {
  var player = Player(2)
  screen = player.press(decline_all + "y" + "n".repeat(each(0..6)))
  expect screen.contains("case 2 ") and screen.contains("Case closed: 38 of 80.")
}
