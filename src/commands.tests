import ./casefile { Case }
import ./hearing { whole_case }
import ./layout
import ./shelf { FakeShelf, Shelf }
import ./testing/keys { decline_all, down, left, right, up }
import ./testing/player { Player }

with Shelf = FakeShelf {}

test "the arrows reach every word of the note, and stop at its ends" {
  var player = Player(each(1..=4))
  _ = player.press(left + up)
  for token in player.app.hearing.note_text().tokens.filter(token => token.text is not "." | ",") {
    _ = player.press("\r")
    expect player.app.page == :line_up(token.word)
    _ = player.press(right)
  }

  last = player.app.cursor
  _ = player.press(right + down)
  expect player.app.cursor == last
}

test "down and up move by a line" {
  var player = Player(1)
  _ = player.press(down)
  spots = layout.place(player.app.hearing.note_text(), 76)
  expect spots[player.app.cursor] == layout.Spot { row: 1, column: 0 }
  _ = player.press(up)
  expect player.app.cursor == 0
}

test "no keys change the case, or put the cursor off the note" (choices: List<u8>) {
  set_time_limit(120s)
  var player = Player(5)
  _ = player.press("")
  for choice in choices {
    // From here, y would begin another case.
    if player.app.prompt == :new_case { return }
    event = player.drawn_event(choice)

    // So would Enter on "New case".
    if event is :key(:enter, _) and player.app.casebook_row == 0 { continue }
    player.session.send_event(event)
    _ = player.press("")
    expect player.app.cursor < player.app.hearing.note_text().tokens.size
  }

  expect whole_case(player.app.hearing) == Case(5)
}

test "on the summary, Right, Enter and v change nothing" {
  var player = Player(2)
  _ = player.press(decline_all)
  (summary, before) = (player.styled_rows(), player.app)
  for key in [right, "\r", "v"] {
    _ = player.press(key)
    expect player.styled_rows() == summary and player.app == before
  }
}

test "another page leaves the summary for note 8, and n brings the same summary back" {
  (keys, text) = each(
    ("w", "Too cautious, +3"),
    ("1", "Letter 1 of 3"),
    ("?", "The margin is 2 points."),
    ("/the\r", "Nobody's habit"),
  )
  var player = Player(2)
  summary = player.press(decline_all)
  (_, some(below)) = player.press(keys).cut_text("(8 of 8)") else panic("note 8 isn't shown")
  expect below.contains(text) and player.press("n") == summary
}
