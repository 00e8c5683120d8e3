// Plays the game with no terminal. A test that uses this has to provide a Shelf.
import extra/term_ui as ui
import extra/tui { Event }
import ../app { App, app_for }
import ../book { Book }
import ../casefile { Case, CaseNumber }
import ../layout { Line }
import ../view

pub type Player { pub app: App, pub session: ui.Session }

pub fn Player.new(number: CaseNumber, size: (Int, Int) = (80, 24), book: Book = Book()) -> Player {
  Player { app: App(number, book), session: ui.Session.new(size) }
}

// Starts on a case that a test has tampered with, without the code that opens a case.
pub fn Player.of_altered(take case: Case, size: (Int, Int)) -> Player {
  Player { app: app_for(case), session: ui.Session.new(size) }
}

pub fn Player.frame(edit self) -> tui.Frame {
  @session.render((edit provider) => with ui.View = edit provider { view.show(edit @app) })
}

// The rows of the screen, with their colours.
pub fn Player.styled_rows(edit self) -> List<Line> { @frame().runs() }

// Returns the text on the screen after these keys are typed.
pub fn Player.press(edit self, keys: Str) -> Text {
  @session.send_keys(keys)
  @frame().text()
}

// One of the keys and clicks that the last frame listens for.
pub fn Player.drawn_event(self, choice: u8) -> Event {
  events = @session.active_events()
  events[choice % events.size]
}
