import system { FsError }
import ./casefile { Case }
import ./hearing { whole_case }
import ./shelf { FakeShelf, Trouble }
import ./testing/keys { decline_all, down, escape, left, page_down, page_up, right, up }
import ./testing/player { Player }
import ./testing/screens { prose }

with Shelf = FakeShelf {}

test "j scrolls to the last letter, and another page starts at the top" {
  var player = Player(1)
  expect not player.press("1").contains("Letter 3 of 3")
  expect player.press("jjjjjj").contains("Letter 3 of 3")
  expect player.press("2").contains("Letter 1 of 3")
}

test "on the smallest screen, either pair of keys scrolls past every line of a page, and back" {
  (forward, back) = each(("j", "k"), (page_down, page_up))
  keys = each("?", "1", "/the\r", "vty", decline_all)
  var player = Player(12, (72, 18))
  top = player.press(keys)
  var seen = prose(top)
  for _ in 0..40 { seen.add(prose(player.press(forward))) }
  for line in page_lines(player.app, 72 - frame_columns) {
    expect seen.contains(prose(line.map(part => part.text).join("")))
  }

  expect player.press(back.repeat(40)) == top
}

test "a screen of any size can be drawn" (columns: u8, rows: u8) {
  var player = Player(1, (Int(columns), Int(rows)))
  _ = player.press("1")
}

test "a small screen asks to be enlarged" {
  var player = Player(1, each((71, 24), (80, 17)))
  expect player.press("").contains("Please enlarge")
}

test "the arrows reach every word of the note, and stop at its ends" {
  var player = Player(each(1..=4))
  _ = player.press(left + up)
  for token in player.app.hearing.note_text().tokens.filter(token => token.text is not "." | ",") {
    _ = player.press("\r")
    expect player.app.page == :line_up(token.word)
    _ = player.press(right)
  }

  last = player.app.cursor
  _ = player.press(right + down)
  expect player.app.cursor == last
}

test "down and up move by a line" {
  var player = Player(1)
  _ = player.press(down)
  spots = layout.place(player.app.hearing.note_text(), 76)
  expect spots[player.app.cursor] == layout.Spot { row: 1, column: 0 }
  _ = player.press(up)
  expect player.app.cursor == 0
}

test "a phrase isn't looked up, and Esc closes the prompt" {
  var player = Player(1)
  expect player.press("/on the\r").contains("Line up one word")
  expect not player.press(escape).contains("Line up one word") and player.app.page is :briefing
}

test "a verdict can be backed out of, but not given twice or skipped" {
  var player = Player(1)
  expect player.press("nv").contains("t too thin")
  _ = player.press(escape)
  expect player.app.hearing.at == 0 and player.app.hearing.verdicts.is_empty()
  _ = player.press("v2yvtyv3y")
  expect player.app.hearing.verdicts == [:name(1)]
  expect player.press("n").contains("(2 of 8)")
}

test "in case 12, a verdict is asked about first, and only y gives it" {
  var player = Player(12)
  question = player.press("v2")
  expect question.contains("Name Ellery?")
  for key in ["3", "t", "\r", "b", "q"] { expect player.press(key) == question }

  expect player.press(escape).contains("v verdict")
  expect player.press("vt").contains("Declare the evidence too thin?")
  expect player.press("n").contains("v verdict") and Shelf.book == Book()
  expect player.press("v3y").contains("  A lucky guess, +3. ")
}

test "the question names the verdict that y gives, and shows its keys" {
  (key, question, verdict) = each<(Str, Str, Verdict)>(
    ("1", "Name Ashdown?", :name(0)),
    ("2", "Name Ellery?", :name(1)),
    ("3", "Name Okafor?", :name(2)),
    ("4", "Name Quill?", :name(3)),
    ("t", "Declare the evidence too thin?", :too_thin),
  )
  var player = Player(12, (72, 18))
  expect prose(player.press("v{key}")).ends_with("{question} y yes n Esc back")
  _ = player.press("y")
  expect Shelf.book.verdicts(12) == [verdict]
}

test "at that question, n or Esc goes back, the page scrolls, and other keys do nothing" {
  var player = Player(12, (72, 18))
  page = player.press("1")
  question = player.press(each("v2", "vt"))
  var keys: List<Text> = ["\r", "\t", left, right, "\x1b[200~y\x1b[201~"]
  for char in ' '..='~' {
    if char is not 'y' | 'n' | 'j' | 'k' { keys.push("{Char(char)}") }
  }

  for key in keys + [up, down] {
    expect player.press(key) == question and not player.session.has_quit()
  }

  for (forward, back) in [("j", "k"), (page_down, page_up)] {
    expect player.press(forward) != question and player.press(back) == question
  }

  expect player.press(each("n", escape)) == page and Shelf.book == Book()
}

test "y gives no verdict while the screen is too small to show the question" {
  var player = Player(12)
  _ = player.press("v2")
  player.session.resize((60, 12))
  expect player.press("y").contains("Please enlarge") and Shelf.book == Book()
}

fn above_bottom_line(screen: Str) -> Str { screen.trim_end().cut_last('\n').0 }

test "n on the summary asks first, and n or Esc goes back to it" {
  var player = Player(2, each((80, 24), (72, 18)))
  summary = player.press(decline_all + each("", "j"))
  question = player.press("n")
  expect question.contains("Start a new case?") and not summary.contains("Start a new case?")
  expect above_bottom_line(question) == above_bottom_line(summary)
  expect player.press(each("n", escape)) == summary
}

test "the game's other keys do nothing while it asks about a new case" {
  // The summary is scrolled partway, so that it could move in either direction.
  var player = Player(2, (72, 18))
  question = player.press(decline_all + "jn")
  var keys: List<Text> = ["\r", "\t", up, down, left, right, page_up, page_down]
  for char in ' '..='~' {
    if char is not 'y' | 'n' { keys.push("{Char(char)}") }
  }

  for key in keys {
    expect player.press(key) == question and not player.session.has_quit()
  }
}

test "however often n is pressed, the summary isn't lost, and y alone doesn't lose it" {
  var player = Player(2)
  screen = player.press(decline_all + "y" + "n".repeat(each(0..6)))
  expect screen.contains("case 2 ") and screen.contains("Case closed: 38 of 80.")
}

test "the title bar adds up the credit as it's earned" {
  var player = Player(12)
  expect prose(player.press("")).contains("case 12 Credit 0 ")
  for (keys, credit) in [("vty", 10), ("nvty", 20), ("nvty", 23), ("nvty", 33), ("n", 33)] {
    expect prose(player.press(keys)).contains("case 12 Credit {credit} ")
  }
}

// Keys that make a change, and end on each kind of page.
fn each_page() -> Text {
  each("/till\r", "/till\rw", "vty", "vtyn", "vty1", "vty?", "vtyb", decline_all, "vtyb\r")
}

test "q quits at once if everything is saved" {
  var player = Player(12)
  expect not player.press(each_page()).contains("Not saved") and Shelf.book == player.app.book
  player.session.resize(each((80, 24), (60, 12)))
  _ = player.press("q")
  expect player.session.has_quit()
}

test "after a save fails, every page says so and q asks first, even on a screen that's too small" {
  Shelf.is_broken = true
  var player = Player(12)
  _ = player.press(each_page())
  player.session.resize(each((72, 18), (60, 12)))
  page = player.press("")
  question = player.press("q")
  expect page.contains("Not saved") and question.contains("Not saved")
  expect question.contains("Quit without saving?")
  expect player.press(each("n", escape)) == page and not player.session.has_quit()
  _ = player.press("qy")
  expect player.session.has_quit()
}

test "every reason for a failed save fits above the question, on the smallest screen" {
  Shelf.is_broken = true
  var player = Player(12, (72, 18))
  _ = player.press(each_page())
  var troubles: List<Trouble> = [:not_a_casebook, :damaged, :other_work, :in_use]
  for error in FsError.all { troubles += [:lock(error), :disk(error)] }
  for trouble in troubles {
    Shelf.save.answer_next(:failed(trouble))
    screen = player.press("q")
    expect screen.contains("\n  {trouble.reason()}\n  Quit without saving?")
    expect screen.contains(".lock") == (trouble is :lock(_))
    _ = player.press("n")
  }
}

test "the title bar has room for the warning beside the longest number" {
  Shelf.is_broken = true
  number = Int.max_value() - each(0..8)
  var player = Player(number, (72, 18))
  screen = prose(player.press(decline_all))
  expect screen.contains("case {number} Not saved Credit {player.app.hearing.credit()} ")
}

test "only the next change tries again, and it saves what's outstanding from another case too" {
  Shelf.is_broken = true
  var player = Player(12)
  _ = player.press("vty")
  Shelf.is_broken = false
  expect player.press("/till\rn/zebra\rb\r").contains("Not saved") and Shelf.book == Book()
  expect not player.press("vty").contains("Not saved")
  expect Shelf.book == player.app.book and Shelf.book.verdicts(12) == [:too_thin]
}

test "no keys change the case, or put the cursor off the note" (choices: List<u8>) {
  set_time_limit(120s)
  var player = Player(5)
  _ = player.press("")
  for choice in choices {
    // From here, y would begin another case.
    if player.app.prompt == :new_case { return }
    event = player.drawn_event(choice)

    // So would Enter on "New case".
    if event is :key(:enter, _) and player.app.casebook_row == 0 { continue }
    player.session.send_event(event)
    _ = player.press("")
    expect player.app.cursor < player.app.hearing.note_text().tokens.size
  }

  expect whole_case(player.app.hearing) == Case(5)
}
