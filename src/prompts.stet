// The questions on the bottom line. Each takes the keys until it's answered.
import extra/term_ui as ui
import ./app { App, Prompt }
import ./colours { warning, writer_style }
import ./commands { open_case }
import ./hearing { Verdict }
import ./layout { Line, bold, dim, run }
import ./page_pane
import ./widgets { draw, key_hints, seat_keys }

pub fn show(edit app: App, prompt: Prompt) {
  match prompt {
    :find => find_prompt(edit app)
    :verdict => verdict_prompt(edit app)
    :confirm(verdict) => confirm_prompt(edit app, verdict)
    :quit => quit_prompt(edit app)
    :new_case => new_case_prompt(edit app)
  }
}

fn find_prompt(edit app: App) {
  ui.row(gap: 1, padding: (2, 0), () => {
    ui.label("Line up one word or mark:", style: bold)
    if ui.text_input("word", edit app.typed) { app.line_up_typed() }
    ui.label("Esc cancel", style: dim)
  })

  if ui.is_pressed(:escape) { app.close_prompt() }
}

fn verdict_prompt(edit app: App) {
  var choices: Line = [run("  Name", bold)]
  for seat, writer in app.hearing.cast().writers {
    choices.push(run("  {seat_keys[seat]} {writer.surname}", writer_style(seat)))
  }

  draw(choices + [run("  t too thin", bold), run("  Esc back", dim)])
  for seat, key in seat_keys {
    if ui.is_pressed(:char(key)) { app.ask(:confirm(:name(seat))) }
  }

  if ui.is_pressed(:char('t')) { app.ask(:confirm(:too_thin)) }
  if ui.is_pressed(:escape) { app.close_prompt() }
}

// A verdict is final, so this asks first, because a digit may not have been typed at all. If the
// input stalls inside a key such as End, or a turn of the wheel, its digits arrive as keys.
fn confirm_prompt(edit app: App, verdict: Verdict) {
  question = match verdict {
    :name(seat) => "Name {app.hearing.cast().writers[seat].surname}?"
    :too_thin => "Declare the evidence too thin?"
  }

  if answers_yes(edit app, question, [("y", "yes"), ("n Esc", "back")]) { app.give(verdict) }
}

pub fn quit_prompt(edit app: App) {
  if app.trouble is some(trouble) { draw([run("  {trouble.reason()}", warning)]) }
  if answers_yes(edit app, "Quit without saving?", [("y", "quit"), ("Esc", "back")]) { ui.quit() }
}

fn new_case_prompt(edit app: App) {
  // The page would still scroll, as it does under the other prompts.
  page_pane.ignore_scroll_keys()
  if answers_yes(edit app, "Start a new case?", [("y", "start"), ("Esc", "back")]) {
    open_case(edit app, none)
  }
}

// Draws a question, and returns true at y. n or Esc closes it.
fn answers_yes(edit app: App, question: Str, hints: [(Str, Str)]) -> Bool {
  draw([run("  {question}", bold), run(" ", dim)] + key_hints(hints))
  if ui.is_pressed(:char('y')) { return true }
  if ui.is_pressed(:escape) or ui.is_pressed(:char('n')) { app.close_prompt() }
  false
}
