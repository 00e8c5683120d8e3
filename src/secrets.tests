// Nothing tells the player the answer before the verdict. These tests press the same keys in two
// cases that read alike and differ in their secrets, and compare the screens, colours included.
import ./book { Book }
import ./casefile { Case, CaseNumber, note_count, with_other_secrets }
import ./habits { Habit, Seat, writer_count }
import ./shelf { FakeShelf, Shelf }
import ./testing/keys { decline_all, decline_notes, down, escape }
import ./testing/look_alikes { Choices, LookAlikes, Position, Screens }
import ./testing/player { Player }
import ./testing/screens { prose }

with Shelf = FakeShelf {}

type Secret = author | model | whether_imitation

fn are_same(screens: Screens) -> Bool { screens[0] == screens[1] }

// Plays both cases as far as the note at `position`, which is the first whose author may differ.
fn twins_at(case: Case, position: Position, author: Seat, model: Seat?) -> LookAlikes {
  cases = [case, with_other_secrets(case, position, author, model)]
  var twins = LookAlikes { players: cases.map(version => Player.of_altered(version, (80, 60))) }

  expect are_same(twins.screens())
  for _ in 0..position {
    expect are_same(twins.press("vty")) and are_same(twins.press("n"))
  }

  twins
}

test "no page or prompt depends on a note's author or model, until its verdict" {
  Shelf.is_broken = true  // so that q asks first
  (case, position) = (Case(12), each(0..note_count))
  note = case.notes[position]
  other_model: Seat = ((note.model else note.author) + 1) % writer_count
  var author = note.author, model = note.model
  match each(Secret.all) {
    :author => author = (author + 1) % writer_count
    :model => model = other_model
    :whether_imitation => model = if model is none { other_model } else { none }
  }

  var twins = twins_at(case, position, author, model)
  for keys in ["?", "1", "2", "3", "4", "\r", "/", "the\r", "w"] {
    expect are_same(twins.press(keys))
  }

  for habit in Habit.all { expect are_same(twins.press("/{habit.usual}\r")) }
  for keys in ["w", "1", "2", "3", "4", "b", "b", "q", escape, "v"] {
    expect are_same(twins.press(keys))
  }

  for choice in ["1", "2", "3", "4", "t"] {
    for keys in [choice, "n", "v"] { expect are_same(twins.press(keys)) }
  }

  expect not are_same(twins.press("ty"))
}

test "no keys bring out a secret before the verdict, in any case" (
  number: CaseNumber,
  position: Position,
  author: Seat,
  model: Seat?,
  choices: Choices,
  saving_fails: Bool,
) {
  set_time_limit(120s)
  Shelf.is_broken = saving_fails
  var twins = twins_at(Case(number), position, author, model)
  twins.press_drawn_keys(choices, screens => { expect are_same(screens) })
}

// Comparing twins can't catch what both would show, such as ticks and points.
test "no page has the tally's words or ticks before the verdict" {
  var player = Player(each(1..=3), (80, 60))
  clues = player.app.hearing.evidence().clues
  for clue in clues { _ = player.press("/{clue.habit.usual}\r") }
  screen = prose(player.press(each("", "w", "?", "1", "v")))
  expect ["wrote it", "imitating", "✓", "Points"].all(secret => not screen.contains(secret))
}

// A case that's in the book is opened at the start or from its row. The other two begin a new one.
type Opening = at_start | from_row | from_new_case_row | from_summary

// The screen is small, so that a page could be scrolled.
const small_screen = (72, 18)

fn opened(number: CaseNumber, book: Book, opening: Opening) -> Player {
  if opening is :at_start { return Player(number, small_screen, book) }
  var player = Player(if number == Int.max_value() { 1 } else { number + 1 }, small_screen, book)
  if opening is not :from_row { Random.below.answer_next(number - 1) }
  _ = player.press(match opening {
    :from_row => "b{down}\r"
    :from_new_case_row => "b\r"
    else => decline_all + "ny"
  })

  player
}

// The twin with other secrets gets to the same note by `keys`, without ever being opened.
fn expect_no_hint_on_opening(take other_case: Case, keys: Str, opening: Opening) {
  var other = Player.of_altered(other_case, small_screen)
  _ = other.press(keys)
  real = opened(other.app.hearing.case_number(), other.app.book, opening)
  var twins = LookAlikes { players: [real, other] }
  for next in ["", "\r", "/", escape, "w", "1", "?", "v", "1", "n", "p", "n"] {
    expect are_same(twins.press(next))
  }

  // To reach a summary, the real game had to add another case to its book.
  expect are_same(twins.press("b")) == (opening is not :from_summary)
}

// These end on a full sheet, which is where the case would reopen.
fn keys_to_reach(position: Position) -> Text {
  decline_notes(position) + Habit.all.map(habit => "/{habit.usual}\r").join("") + "w"
}

test "a new case gives no hint of its first note's author or model, however it's opened" {
  set_time_limit(120s)
  other_case = with_other_secrets(Case(each(1..=12)), 0, 0, none)
  expect_no_hint_on_opening(other_case, "", each(:at_start, :from_new_case_row, :from_summary))
}

test "case 12 gives no hint of an author or model, on whichever note it's reopened" {
  set_time_limit(120s)
  position = each(0..note_count)
  other_case = with_other_secrets(Case(12), position, 0, none)
  keys = each(keys_to_reach(position), decline_notes(position))
  if keys.is_empty() { return }
  expect_no_hint_on_opening(other_case, keys, each(:at_start, :from_row))
}

test "no reopened case gives a hint of its next note's author or model" (
  number: CaseNumber,
  position: Position,
  author: Seat,
  model: Seat?,
  is_from_row: Bool,
) {
  set_time_limit(120s)
  other_case = with_other_secrets(Case(number), position, author, model)
  opening: Opening = if is_from_row { :from_row } else { :at_start }
  expect_no_hint_on_opening(other_case, keys_to_reach(position), opening)
}
