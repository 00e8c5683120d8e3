// The keys that work while no prompt is open, and the bottom line that lists them.
import extra/term_ui as ui
import ./app { App }
import ./casefile { CaseNumber, note_count }
import ./page_pane
import ./widgets { draw, key_hints, seat_keys }

pub fn for_case(edit app: App, width: Size) {
  var hints = List<(Str, Str)>()
  if app.page is not :summary {
    cursor_keys(edit app, width)
    hints = [("←↑↓→ Enter", "line up")]
  }

  hints += [("/", "find"), ("j k", "scroll"), ("p", "back"), next_step(edit app), ("q", "quit")]
  draw(key_hints(hints))

  for seat, key in seat_keys {
    if ui.is_pressed(:char(key)) { app.turn_to(:letters(seat)) }
  }

  if ui.is_pressed(:char('p')) { app.look_back() }
  if ui.is_pressed(:char('/')) { app.start_finding() }
  if ui.is_pressed(:char('w')) { app.turn_to(:sheet_or_tally) }
  if ui.is_pressed(:char('?')) { app.turn_to(:rules) }
  if ui.is_pressed(:char('b')) { app.show_casebook_at(0) }
  quit_key(edit app)
}

fn cursor_keys(edit app: App, width: Size) {
  if ui.is_pressed(:left) { app.cursor_left() }
  if ui.is_pressed(:right) { app.cursor_right() }
  if ui.is_pressed(:up) { app.cursor_down(-1, width) }
  if ui.is_pressed(:down) { app.cursor_down(1, width) }
  if ui.is_pressed(:enter) { app.line_up_at_cursor() }
}

// Handles the one key that moves the case along, and returns its hint.
fn next_step(edit app: App) -> (Str, Str) {
  if app.hearing.verdict() is none {
    if ui.is_pressed(:char('v')) { app.ask(:verdict) }
    ("v", "verdict")
  } else if app.hearing.at < note_count - 1 {
    if ui.is_pressed(:char('n')) { app.call_next_note() }
    ("n", "next note")
  } else if app.page is not :summary {
    if ui.is_pressed(:char('n')) { app.turn_to(:summary) }
    ("n", "sum up")
  } else {
    if ui.is_pressed(:char('n')) { app.ask(:new_case) }
    ("n", "new case")
  }
}

// `chosen` is none for "New case".
pub fn for_casebook(edit app: App, chosen: CaseNumber?) {
  draw(key_hints([("↑↓", "choose"), ("Enter", "open"), ("b Esc", "back"), ("q", "quit")]))
  if ui.is_pressed(:enter) {
    open_case(edit app, chosen)
  } else if ui.is_pressed(:char('b')) or ui.is_pressed(:escape) {
    app.close_casebook()
  } else {
    quit_key(edit app)
  }
}

// Opens a random case if there's no number. `view.show` claims that nothing is done to the case
// after this, and the prover can't tell that a pass has only one key. So a caller has to check for
// its other keys in another branch, and not afterward.
pub fn open_case(edit app: App, number: CaseNumber?) {
  claim identical(app.book, old app.book) and app.trouble == (old app).trouble

  page_pane.scroll_to_top(app)  // The next case's page may have the same name.
  app = App(number else app.book.random_number(), app.book, app.trouble)
}

pub fn quit_key(edit app: App) {
  if ui.is_pressed(:char('q')) {
    if app.save_if_lacking() { ui.quit() } else { app.ask(:quit) }
  }
}
