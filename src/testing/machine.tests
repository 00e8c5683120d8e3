// Plays the real main on a simulated machine, inside `scenarios.run`.
import extra/tui
import server/scenarios { HostProcess, becomes_true, start_command }

pub fn frame(game: HostProcess) -> tui.Frame {
  var pane = tui.Pane.new(80, 24, 0)
  _ = pane.push(game.terminal_output().bytes)
  pane.frame(0)
}

pub fn screen(game: HostProcess) -> Text { frame(game).text() }

// Types the keys, and returns the screen once it shows the text.
pub fn press(game: HostProcess, keys: Str, expected: Str) -> Text {
  game.type_text(keys)
  expect becomes_true(1s, () => screen(game).contains(expected))
  screen(game)
}

pub fn start(arguments: Str) -> HostProcess {
  game = start_command(arguments, has_terminal: true)
  _ = press(game, "", "q quit")
  game
}

pub fn kill(game: HostProcess) {
  game.signal(:kill)
  expect game.wait_for_exit(1s) is not none
}

pub table Exit | key: Str | code: Int {
  q            | "q"      | 0
  ctrl_c       | "\x03"   | 130
}

pub fn leave(game: HostProcess, exit: Exit) {
  game.type_text(exit.key)
  expect game.wait_for_exit(1s) == exit.code
}
