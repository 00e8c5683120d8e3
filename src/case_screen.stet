// The screen of an open case. The note stays at the top, with a page below it.
import extra/term_ui as ui
import extra/tui { Style }
import ./app { App }
import ./casefile { note_count }
import ./colours { token_style, writer_style }
import ./commands
import ./layout { Line, bold, dim, run }
import ./page_pane
import ./prompts
import ./widgets { draw, save_warning, seat_keys }

pub fn show(edit app: App, width: Size) {
  title_bar(app)
  if app.page is not :summary { disputed_note(app, width) }
  tab_bar(app)
  page_pane.show(app, width)
  match app.prompt {
    none => commands.for_case(edit app, width)
    some(prompt) => prompts.show(edit app, prompt)
  }
}

fn title_bar(app: App) {
  ui.row(padding: (1, 0), () => {
    draw([run(app.hearing.affair().title, bold), run("  case {app.hearing.case_number()}", dim)])
    ui.spacer()
    save_warning(app)
    draw([run("  Credit ", dim), run("{app.hearing.credit()}", bold)])
  })
}

fn disputed_note(app: App, width: Size) {
  ui.panel("Who wrote this note? ({app.hearing.at + 1} of {note_count})", padding: (1, 0), () => {
    note = app.hearing.note_text()
    marked = app.marked()
    lines = layout.set(note, width, at => Style {
      ..token_style(note.tokens[at], marked),
      reverse: at == app.cursor,
    })

    for line in lines { draw(line) }
  })
}

fn tab_bar(app: App) {
  var tabs: Line = [run(" ")]
  for seat, writer in app.hearing.cast().writers {
    style = Style { ..writer_style(seat), reverse: app.page == :letters(seat) }
    tabs.push(run(" {seat_keys[seat]} {writer.surname} ", style))
  }

  title = if app.hearing.verdict() is none { "Sheet" } else { "Tally" }
  tabs.push(run(" w {title} ", Style { reverse: app.page is :sheet_or_tally }))
  tabs.push(run(" ? Rules ", Style { reverse: app.page is :rules }))
  tabs.push(run(" b Book "))
  draw(tabs)
}
