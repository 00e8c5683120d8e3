// What the screens and the prompts all draw with.
import extra/term_ui as ui
import ./app { App }
import ./colours { warning }
import ./layout { Line, bold, dim, run }

// The key that stands for each writer.
pub const seat_keys = ['1', '2', '3', '4']

pub fn draw(line: Line) { ui.styled_text(line, wraps: false) }

pub fn save_warning(app: App) {
  if not app.is_saved() { draw([run("Not saved", warning)]) }
}

// Each hint is a key, and what it does.
pub fn key_hints(hints: [(Str, Str)]) -> Line {
  hints.flat_map(((key, action)) => [run("  {key}", bold), run(" {action}", dim)])
}
