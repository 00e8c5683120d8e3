// A Session runs the view with no terminal.
import ./casefile { CaseNumber }

type Player { app: App, session: ui.Session }

fn Player.new(number: CaseNumber, size: (Int, Int) = (80, 24)) -> Player {
  Player { app: App(number), session: ui.Session.new(size) }
}

// Returns the text on the screen after these keys are typed.
fn Player.press(edit self, keys: Str) -> Text {
  @session.send_keys(keys)
  @session.render((edit provider) => with ui.View = edit provider { show(edit @app) }).text()
}

// The words on a screen, without its borders and line breaks.
fn prose(screen: Str) -> Text { screen.replace("│", " ").words().list().join(" ") }

test "the first screen has the whole note, and states the margin" {
  var player = Player(each(1..=4))
  screen = prose(player.press(""))
  expect screen.contains(player.app.hearing.note().text.text())
  expect screen.contains("The margin is 2 points.") and screen.contains("accusing the innocent.")
}

test "a number shows every word of that writer's letters" {
  seat = each(0..4)
  var player = Player(1, (each(72, 80, 150), 60))
  screen = prose(player.press("{seat + 1}"))
  for letter in player.app.hearing.case.cast.samples[seat] {
    expect screen.contains(prose(letter.text()))
  }
}

test "j scrolls to the last letter, and another page starts at the top" {
  var player = Player(1)
  expect not player.press("1").contains("Letter 3 of 3")
  expect player.press("jjjjjj").contains("Letter 3 of 3")
  expect player.press("2").contains("Letter 1 of 3")
}

test "a screen of any size can be drawn" (columns: u8, rows: u8) {
  var player = Player(1, (Int(columns), Int(rows)))
  _ = player.press("1")
}

test "a small screen asks to be enlarged" {
  var player = Player(1, each((71, 24), (80, 17)))
  expect player.press("").contains("Please enlarge")
}
