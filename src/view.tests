import system { FsError }
import ./book { Book }
import ./casefile { Case }
import ./habits { Habit }
import ./hearing { whole_case }
import ./shelf { FakeShelf, Shelf, Trouble }
import ./testing/keys { decline_all, down, escape, left, page_down, page_up, right, up }
import ./testing/player { Player }
import ./testing/screens { cells, prose }

with Shelf = FakeShelf {}

test "the first screen has the whole note, and states the margin" {
  var player = Player(each(1..=4))
  screen = prose(player.press(""))
  expect screen.contains(player.app.hearing.note_text().text())
  expect screen.contains("The margin is 2 points.") and screen.contains("accusing the innocent.")
}

test "the rules say that writers slip, and that credit goes by the visible counts" {
  var player = Player(each(1..=4))
  screen = prose(player.press(""))
  expect screen.contains("who slips into the other form now and then, even in an imitation.")
  expect screen.contains("Credit goes by the counts that you can see: 10 for that verdict,")
}

test "in case 93, an imitator's slips make note 3 thin, and declining it earns 10" {
  var player = Player(93, (80, 60))
  screen = player.press("vtynvtynvty")
  expect prose(screen)
    .contains("Rightly declined, +10. Kitty Okafor wrote it, imitating Cora Corvin.")
  expect cells(screen, "Points") == ["4", "2", "2", "3"]
}

test "the tally names everyone who is level, in the order of their keys" {
  (number, note, names) = each(
    (14, 7, "Ashdown, Marlow and Okafor"),
    (28, 1, "Ellery, Hobday, Marlow and Vane"),
    (2, 4, "Corvin and Ibbot"),
  )
  var player = Player(number, (72, 40))
  screen = prose(player.press("nvty".repeat(note)))
  expect screen.contains(". {names} are level, and the margin is 2.")
}

test "a number shows every word of that writer's letters" {
  seat = each(0..4)
  var player = Player(1, (each(72, 80, 150), 60))
  screen = prose(player.press("{seat + 1}"))
  for letter in player.app.hearing.cast().samples[seat] {
    expect screen.contains(prose(letter.text()))
  }
}

// The text of one letter, on a screen that shows all three.
fn letter_on(screen: Str, number: Int) -> Text {
  (_, some(rest)) = prose(screen).cut_text("Letter {number} of 3") else panic("no letter {number}")
  rest.cut_text("Letter ").0
}

test "in case 2, Corvin's \"since\" gives a reason not to touch the cup" {
  var player = Player(2, (80, 60))
  letter = letter_on(player.press("2"), 3)
  expect not letter.contains("since of")
  expect letter.contains("Nobody may touch the silver cup till the regatta, since ")
}

test "in case 1, Larkspur's \"maybe since\" gives a reason to show the trowel by night" {
  var player = Player(1, (80, 60))
  letter = letter_on(player.press("4"), 2)
  expect not letter.contains("since of")
  expect letter.contains("They will show the golden trowel by night — maybe since ")
}

test "j scrolls to the last letter, and another page starts at the top" {
  var player = Player(1)
  expect not player.press("1").contains("Letter 3 of 3")
  expect player.press("jjjjjj").contains("Letter 3 of 3")
  expect player.press("2").contains("Letter 1 of 3")
}

test "on the smallest screen, either pair of keys scrolls past every line of a page, and back" {
  (forward, back) = each(("j", "k"), (page_down, page_up))
  keys = each("?", "1", "/the\r", "vty", decline_all)
  var player = Player(12, (72, 18))
  top = player.press(keys)
  var seen = prose(top)
  for _ in 0..40 { seen.add(prose(player.press(forward))) }
  for line in page_lines(player.app, 72 - frame_columns) {
    expect seen.contains(prose(line.map(part => part.text).join("")))
  }

  expect player.press(back.repeat(40)) == top
}

test "a screen of any size can be drawn" (columns: u8, rows: u8) {
  var player = Player(1, (Int(columns), Int(rows)))
  _ = player.press("1")
}

test "a small screen asks to be enlarged" {
  var player = Player(1, each((71, 24), (80, 17)))
  expect player.press("").contains("Please enlarge")
}

test "the arrows reach every word of the note, and stop at its ends" {
  var player = Player(each(1..=4))
  _ = player.press(left + up)
  for token in player.app.hearing.note_text().tokens.filter(token => token.text is not "." | ",") {
    _ = player.press("\r")
    expect player.app.page == :line_up(token.word)
    _ = player.press(right)
  }

  last = player.app.cursor
  _ = player.press(right + down)
  expect player.app.cursor == last
}

test "down and up move by a line" {
  var player = Player(1)
  _ = player.press(down)
  spots = layout.place(player.app.hearing.note_text(), 76)
  expect spots[player.app.cursor] == layout.Spot { row: 1, column: 0 }
  _ = player.press(up)
  expect player.app.cursor == 0
}

test "a line-up has one line for each use that it counts" {
  habit = each(Habit.all)
  var player = Player(2, (80, 100))
  screen = player.press("/{habit.rival}\r")
  (usual, rival) = (habit.spelling(:usual), habit.spelling(:rival))
  is_usual_first = screen.contains("  {usual} vs ")
  label = if is_usual_first { "{usual} vs {rival}" } else { "{rival} vs {usual}" }

  var sources: List<Text> = ["Note"]
  sources += player.app.hearing.cast().writers.map(writer => writer.surname)
  for at, source in sources {
    counted = cells(screen, label)[at]
      .split_text("–")
      .map(number => number.to_int() else panic("{number}"))
      .sum()
    expect screen.lines().count(line => line.starts_with("  {source} ")) == counted
  }
}

test "in case 5, no line of the line-up has \"since of\"" {
  var player = Player(5, (80, 100))
  screen = player.press("/since\r")
  expect screen.contains("Ashdown 2") and screen.contains("Marlow 3")
  expect not screen.contains("since of")
}

test "any word can be looked up, with or without capitals" {
  var player = Player(1)
  expect cells(player.press("/DEAR\r"), "dear") == ["0", "3", "3", "3", "3"]
  expect cells(player.press("/ jackdaw \r"), "jackdaw") == ["0", "0", "0", "0", "0"]
  expect player.press("/{"w".repeat(500)}\r").contains("www… 0")
}

// What's drawn under the first letter of "Note" and of each surname, in a line-up of case 12. This
// goes by the frame's cells, and doesn't work out how wide any text is.
fn under_headings(frame: tui.Frame) -> List<Text> {
  lines = frame.text().lines().map(line => Text(line))
  row = lines.find_where(line => line.contains(" habit ")) else panic("no table in {lines}")
  ["Note", "Ashdown", "Ellery", "Okafor", "Quill"].map(heading => {
    column = lines[row].cut_text(heading).0.size
    var left_side = tui.Frame.new((column + 1, frame.rows))
    left_side.put_frame(0, 0, frame)
    left_side.put(0, row + 1, ".".repeat(column - 1), Style {})
    Text(left_side.text().lines()[row + 1].trim_chars("."))
  })
}

test "in case 12, the zeros for a word in wide characters start under their headings" {
  var player = Player(12)
  _ = player.press("/{each("zebra", "漢", "😀")}\r")
  expect under_headings(player.frame()) == [" 0", " 0", " 0", " 0", " 0"]
}

// A run of one mark is a single token, and 30 of them are too wide for their column.
type Repeats = Int where 1 <= it <= 30

fn expect_counts_under_headings(typed: Str) {
  var player = Player(12, (72, 18))

  // If what's pasted isn't one token, the table for "the" stays.
  _ = player.press("/the\r/\x1b[200~{typed}\x1b[201~\r")
  expect under_headings(player.frame()).all(cells => cells.bytes is [' ', '0'..='9'])
}

test "each count starts under its heading, whatever was typed" (char: Char, repeats: Repeats) {
  set_time_limit(120s)
  expect_counts_under_headings("{char}".repeat(repeats))
}

// Drawn characters are seldom of these kinds.
test "so it does for wide, combining, invisible and control characters, and for flags" {
  char = each("漢", "😀", "é", "\u{301}", "\u{200d}", "\u{fe0f}", "\u{202e}", "\u{ad}", "\x01", "🇦")
  expect_counts_under_headings(char.repeat(each(1, 2, 11, 12, 23)))
}

test "a phrase isn't looked up, and Esc closes the prompt" {
  var player = Player(1)
  expect player.press("/on the\r").contains("Line up one word")
  expect not player.press(escape).contains("Line up one word") and player.app.page is :briefing
}

test "the worksheet collects the note's habits as they're lined up, and no others" {
  var player = Player(3)
  clues = player.app.hearing.evidence().clues
  absent = Habit.all.first_where(habit => clues.all(clue => clue.habit != habit)) else panic("none")
  expect player.press("/{absent.usual}\r/the\rw").contains("Nothing yet")
  for at, clue in clues {
    screen = player.press("/{clue.habit.usual}\r/{clue.habit.rival}\rw")
    expect screen.lines().count(line => line.contains("–") and line.contains(" vs ")) == at + 1
  }
}

test "a verdict can be backed out of, but not given twice or skipped" {
  var player = Player(1)
  expect player.press("nv").contains("t too thin")
  _ = player.press(escape)
  expect player.app.hearing.at == 0 and player.app.hearing.verdicts.is_empty()
  _ = player.press("v2yvtyv3y")
  expect player.app.hearing.verdicts == [:name(1)]
  expect player.press("n").contains("(2 of 8)")
}

test "in case 12, a verdict is asked about first, and only y gives it" {
  var player = Player(12)
  question = player.press("v2")
  expect question.contains("Name Ellery?")
  for key in ["3", "t", "\r", "b", "q"] { expect player.press(key) == question }

  expect player.press(escape).contains("v verdict")
  expect player.press("vt").contains("Declare the evidence too thin?")
  expect player.press("n").contains("v verdict") and Shelf.book == Book()
  expect player.press("v3y").contains("  A lucky guess, +3. ")
}

test "the question names the verdict that y gives, and shows its keys" {
  (key, question, verdict) = each<(Str, Str, Verdict)>(
    ("1", "Name Ashdown?", :name(0)),
    ("2", "Name Ellery?", :name(1)),
    ("3", "Name Okafor?", :name(2)),
    ("4", "Name Quill?", :name(3)),
    ("t", "Declare the evidence too thin?", :too_thin),
  )
  var player = Player(12, (72, 18))
  expect prose(player.press("v{key}")).ends_with("{question} y yes n Esc back")
  _ = player.press("y")
  expect Shelf.book.verdicts(12) == [verdict]
}

test "at that question, n or Esc goes back, the page scrolls, and other keys do nothing" {
  var player = Player(12, (72, 18))
  page = player.press("1")
  question = player.press(each("v2", "vt"))
  var keys: List<Text> = ["\r", "\t", left, right, "\x1b[200~y\x1b[201~"]
  for char in ' '..='~' {
    if char is not 'y' | 'n' | 'j' | 'k' { keys.push("{Char(char)}") }
  }

  for key in keys + [up, down] {
    expect player.press(key) == question and not player.session.has_quit()
  }

  for (forward, back) in [("j", "k"), (page_down, page_up)] {
    expect player.press(forward) != question and player.press(back) == question
  }

  expect player.press(each("n", escape)) == page and Shelf.book == Book()
}

test "y gives no verdict while the screen is too small to show the question" {
  var player = Player(12)
  _ = player.press("v2")
  player.session.resize((60, 12))
  expect player.press("y").contains("Please enlarge") and Shelf.book == Book()
}

test "the answer isn't on any page before the verdict" {
  var player = Player(each(1..=3), (80, 60))
  clues = player.app.hearing.evidence().clues
  for clue in clues { _ = player.press("/{clue.habit.usual}\r") }
  screen = prose(player.press(each("", "w", "?", "1", "v")))
  expect ["wrote it", "imitating", "✓", "Points"].all(secret => not screen.contains(secret))
}

test "the tally stars the clues that weren't lined up before the verdict" {
  var player = Player(1, (80, 60))
  clues = player.app.hearing.evidence().clues.filter(clue => clue.matters())
  screen = player.press("/{clues[0].habit.usual}\rvty/{clues[1].habit.usual}\rw")
  expect screen.lines().count(line => line.contains(" vs ") and line.contains(" * "))
    == clues.size - 1
}

test "a case ends with a summary, and then another begins" {
  var player = Player(5)
  screen = player.press(decline_all)
  thin = Case(5).notes.count(note => note.evidence.finding() is none)
  expect screen.contains("Case closed: {10 * thin + 3 * (8 - thin)} of 80.")
  expect screen.count("Rightly declined") == thin and screen.count("Too cautious") == 8 - thin
  expect player.press("ny").contains("(1 of 8)") and player.app.hearing.credit() == 0
}

fn above_bottom_line(screen: Str) -> Str { screen.trim_end().cut_last('\n').0 }

test "n on the summary asks first, and n or Esc goes back to it" {
  var player = Player(2, each((80, 24), (72, 18)))
  summary = player.press(decline_all + each("", "j"))
  question = player.press("n")
  expect question.contains("Start a new case?") and not summary.contains("Start a new case?")
  expect above_bottom_line(question) == above_bottom_line(summary)
  expect player.press(each("n", escape)) == summary
}

test "the game's other keys do nothing while it asks about a new case" {
  // The summary is scrolled partway, so that it could move in either direction.
  var player = Player(2, (72, 18))
  question = player.press(decline_all + "jn")
  var keys: List<Text> = ["\r", "\t", up, down, left, right, page_up, page_down]
  for char in ' '..='~' {
    if char is not 'y' | 'n' { keys.push("{Char(char)}") }
  }

  for key in keys {
    expect player.press(key) == question and not player.session.has_quit()
  }
}

test "however often n is pressed, the summary isn't lost, and y alone doesn't lose it" {
  var player = Player(2)
  screen = player.press(decline_all + "y" + "n".repeat(each(0..6)))
  expect screen.contains("case 2 ") and screen.contains("Case closed: 38 of 80.")
}

test "case 12 has the row that README.md quotes" {
  var player = Player(12, (80, 100))
  screen = player.press("/till\r")
  expect cells(screen, "A small habit") == ["Note", "Ashdown", "Ellery", "Okafor", "Quill"]
  expect cells(screen, "till vs until") == ["1–0", "4–0", "0–2", "1–3", "0–4"]
}

test "declining every note of case 12 is right for notes 1, 2 and 4" {
  var player = Player(12)
  screen = prose(player.press(decline_all))
  expect screen.contains("Case closed: 45 of 80.")
  expect [1, 2, 4].all(note => screen.contains("Note {note} Rightly declined"))
  expect screen.count("Rightly declined") == 3
}

test "the title bar adds up the credit as it's earned" {
  var player = Player(12)
  expect prose(player.press("")).contains("case 12 Credit 0 ")
  for (keys, credit) in [("vty", 10), ("nvty", 20), ("nvty", 23), ("nvty", 33), ("n", 33)] {
    expect prose(player.press(keys)).contains("case 12 Credit {credit} ")
  }
}

// Keys that make a change, and end on each kind of page.
fn each_page() -> Text {
  each("/till\r", "/till\rw", "vty", "vtyn", "vty1", "vty?", "vtyb", decline_all, "vtyb\r")
}

test "q quits at once if everything is saved" {
  var player = Player(12)
  expect not player.press(each_page()).contains("Not saved") and Shelf.book == player.app.book
  player.session.resize(each((80, 24), (60, 12)))
  _ = player.press("q")
  expect player.session.has_quit()
}

test "after a save fails, every page says so and q asks first, even on a screen that's too small" {
  Shelf.is_broken = true
  var player = Player(12)
  _ = player.press(each_page())
  player.session.resize(each((72, 18), (60, 12)))
  page = player.press("")
  question = player.press("q")
  expect page.contains("Not saved") and question.contains("Not saved")
  expect question.contains("Quit without saving?")
  expect player.press(each("n", escape)) == page and not player.session.has_quit()
  _ = player.press("qy")
  expect player.session.has_quit()
}

test "every reason for a failed save fits above the question, on the smallest screen" {
  Shelf.is_broken = true
  var player = Player(12, (72, 18))
  _ = player.press(each_page())
  var troubles: List<Trouble> = [:not_a_casebook, :damaged, :other_work, :in_use]
  for error in FsError.all { troubles += [:lock(error), :disk(error)] }
  for trouble in troubles {
    Shelf.save.answer_next(:failed(trouble))
    screen = player.press("q")
    expect screen.contains("\n  {trouble.reason()}\n  Quit without saving?")
    expect screen.contains(".lock") == (trouble is :lock(_))
    _ = player.press("n")
  }
}

test "the title bar has room for the warning beside the longest number" {
  Shelf.is_broken = true
  number = Int.max_value() - each(0..8)
  var player = Player(number, (72, 18))
  screen = prose(player.press(decline_all))
  expect screen.contains("case {number} Not saved Credit {player.app.hearing.credit()} ")
}

test "only the next change tries again, and it saves what's outstanding from another case too" {
  Shelf.is_broken = true
  var player = Player(12)
  _ = player.press("vty")
  Shelf.is_broken = false
  expect player.press("/till\rn/zebra\rb\r").contains("Not saved") and Shelf.book == Book()
  expect not player.press("vty").contains("Not saved")
  expect Shelf.book == player.app.book and Shelf.book.verdicts(12) == [:too_thin]
}

test "no keys change the case, or put the cursor off the note" (choices: List<u8>) {
  set_time_limit(120s)
  var player = Player(5)
  _ = player.press("")
  for choice in choices {
    // From here, y would begin another case.
    if player.app.prompt == :new_case { return }
    event = player.drawn_event(choice)

    // So would Enter on "New case".
    if event is :key(:enter, _) and player.app.casebook_row == 0 { continue }
    player.session.send_event(event)
    _ = player.press("")
    expect player.app.cursor < player.app.hearing.note_text().tokens.size
  }

  expect whole_case(player.app.hearing) == Case(5)
}
