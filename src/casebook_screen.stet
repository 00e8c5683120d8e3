// The casebook's screen, which covers the open case. casebook.stet words its lines.
import extra/term_ui as ui
import ./app { App }
import ./casebook
import ./commands
import ./layout { bold, run }
import ./page_pane
import ./prompts
import ./widgets { draw, save_warning }

pub fn show(edit app: App, row: Size, width: Size) {
  // A page that isn't drawn forgets how far it was scrolled.
  ui.column(height: :fixed(0), () => page_pane.show(app, width))
  page_pane.ignore_scroll_keys()

  ui.row(padding: (1, 0), () => {
    draw([run("Casebook", bold)])
    ui.spacer()
    save_warning(app)
  })

  for line in casebook.heading(app.book) { draw([run("  ")] + line) }

  numbers = app.book.numbers()
  digits = "{numbers.max() else 1}".size
  chosen = ui.list("cases", numbers.size + 1, row, at => {
    if at == 0 {
      draw([run("  New case")])
    } else {
      draw([run("  ")] + casebook.row(app.book, numbers[at - 1], digits, width))
    }
  })

  app.show_casebook_at(chosen)
  if app.prompt == :quit {
    prompts.quit_prompt(edit app)
  } else {
    commands.for_casebook(edit app, if chosen == 0 { none } else { numbers[chosen - 1] })
  }
}
