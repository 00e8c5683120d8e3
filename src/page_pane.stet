// The pane below the note, which shows one page at a time and scrolls it.
import extra/term_ui as ui
import ./app { App }
import ./layout { Line, run }
import ./letters
import ./line_up
import ./rules
import ./sheet
import ./summary
import ./tally
import ./widgets { draw }

pub fn show(app: App, width: Size) {
  lines = page_lines(app, width)
  name = list_name(app)
  ui.scroll_list(name, lines.size, takes_focus: false, at => draw([run("  ")] + lines[at]))
  if ui.is_pressed(:char('j')) { ui.scroll_by(name, 3) }
  if ui.is_pressed(:char('k')) { ui.scroll_by(name, -3) }
}

fn page_lines(app: App, width: Size) -> List<Line> {
  match app.page {
    :rules => rules.page(app.hearing.affair(), width)
    :letters(seat) => letters.page(app.hearing.cast(), seat, app.marked(), width)
    :sheet_or_tally if app.hearing.verdict() is some(verdict) => tally.page(
      app.hearing.judged_notes()[app.hearing.at],
      verdict,
      app.hearing.cast(),
      app.sheet(),
      width,
    )
    :summary => summary.page(app.hearing, width)
    :sheet_or_tally => sheet.page(app.hearing, app.sheet(), width)
    :line_up(word) => line_up.page(word, app.hearing.note_text(), app.hearing.cast(), width)
  }
}

// The list is named after its page, so that another page starts at the top.
fn list_name(app: App) -> Text { "{app.page} {app.hearing.at} {app.hearing.verdicts.size}" }

pub fn scroll_to_top(app: App) { ui.scroll_to(list_name(app), 0) }

pub fn ignore_scroll_keys() {
  ui.intercept_keys(event => event is :key(:char('j') | :char('k') | :page_up | :page_down, _))
}
