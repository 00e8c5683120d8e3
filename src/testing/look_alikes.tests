// Plays several versions of one case with the same keys, so that their screens can be compared.
import ../casefile { note_count }
import ../layout { Line }
import ./player { Player }

// A note's place in the queue.
pub type Position = Int where 0 <= it < note_count

// Each chooses a key or a click.
pub type Choices = List<u8> where it.size <= 30

// Each version's screen, with its colours.
pub type Screens = List<List<Line>>

pub data LookAlikes { players: List<Player> }

pub fn LookAlikes.screens(edit self) -> Screens {
  var screens = Screens()
  for edit player in @players { screens.push(player.styled_rows()) }
  screens
}

pub fn LookAlikes.press(edit self, keys: Str) -> Screens {
  for edit player in @players { player.session.send_keys(keys) }
  @screens()
}

// Sends the chosen keys and clicks, short of a verdict, and calls `check` after each.
pub fn LookAlikes.press_drawn_keys(edit self, choices: Choices, check: fn(Screens)) {
  for choice in choices {
    first = @players[0]
    expect @players.all(player => player.session.active_events() == first.session.active_events())
    event = first.drawn_event(choice)

    // That would give the verdict.
    if event is :key(:char('y'), _) and first.app.prompt is some(:confirm(_)) { continue }

    // That would leave the altered case.
    if event is :key(:enter, _) and first.app.casebook_row is not none { continue }
    for edit player in @players { player.session.send_event(event) }
    check(@screens())
  }
}
