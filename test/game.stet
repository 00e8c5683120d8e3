// Runs the built program, PROGRAM, on a terminal of its own, for the scripts in this folder.
import exec
import settings
import tasks
import extra/tui

// `pane` is a terminal emulator, which plays the program's output.
pub type Game { child: exec.Child, pane: tui.Pane }

pub fn Game.start(columns: Int, rows: Int) -> Game {
  program = settings.program("PROGRAM") else panic("PROGRAM isn't set")
  options = exec.Start {
    input: :terminal,
    output: :terminal,
    rows,
    columns,
    input_permit: exec.any_input(),
    settings: [exec.EnvVar { name: "HOME", value: "." }],  // to leave the real casebook alone
  }

  :started(child) = exec.start(program, options) else panic("it didn't start")
  Game { child, pane: tui.Pane.new(columns, rows, 0) }
}

pub fn Game.screen(self) -> Text { @pane.frame(0).text() }

// Types the keys, and waits for the screen to show `text`.
pub fn Game.press(edit self, keys: Str, text: Str) {
  terminal = Exec.stream(@child, :input) else panic("it has no terminal")
  terminal.add(keys.bytes)
  while not @screen().contains(text) {
    output = tasks.limit_waits(10s, () => terminal.next()) catch _ { none }
    _ = @pane.push(output else panic("it didn't show {text}, but {@screen()}"))
  }
}

// Presses q, and waits for the program to exit with 0.
pub fn Game.quit(self) {
  terminal = Exec.stream(@child, :input) else panic("it has no terminal")
  terminal.add("q".bytes)

  // Read to the end, since it can't end while the terminal's buffer is full.
  while tasks.limit_waits(10s, () => terminal.next()) is not none {}
  if not exec.wait_for_end(@child) is :exited(0) { panic("it didn't end cleanly") }
}
