// These tests run the real main on a fake terminal. Time is simulated, so waiting takes no time.
import sockets { FakeSignals }
import system { FakeDisk, FakeEnv, FakeLog, FakeStdin, FakeStdout }
import unix { FakeTerminal }
import ./testing/keys { decline_all }

const default_book: Path = "/home/jo/.local/share/whowrote/casebook"

with Env = FakeEnv { vars: Map.of_pairs([("HOME", "/home/jo")]) },
  Fs, Disk, FileInfo, FileControl = FakeDisk.new(),
  Log = FakeLog.new(),
  Signals = FakeSignals.new(),
  Stdin = FakeStdin { input: [], stays_open: true },
  Stdout, Console = FakeStdout.new(),
  Terminal = FakeTerminal.new()

test "q quits, and the terminal is put back" {
  // If the q were lost, the program would rightly keep running.
  run_as_written()
  Stdin.after(1s, "1")
  Stdin.after(2s, "q")
  expect main() == 0 and Terminal.mode is :normal
  expect Stdout.out.contains("Letter 1 of 3")
}

test "Ctrl-C isn't a success" {
  run_as_written()
  Stdin.after(1s, "\x03")
  expect main() == 130
}

test "the terminal is put back after SIGTERM" {
  run_as_written()  // If the signal were lost, the program would rightly keep running.
  Signals.after(1s, :term)
  _ = main()
  expect Terminal.mode is :normal and Signals.exit_signal == :term
}

test "the game says so if there's no terminal" {
  Terminal.attached = false
  expect main() == 1 and Log.lines.any(line => line.contains("can't use the terminal"))
}

test "--case chooses the case, and q quits at once after a verdict" {
  run_as_written()
  Env.arguments = ["--case", "12"]
  Stdin.after(1s, "vty")
  Stdin.after(2s, "q")
  Stdin.after(3s, "\x03")
  expect main() == 0 and Stdout.out.contains("case 12")
  expect io.exists(default_book)
}

// tmux holds Esc back for half a second, and then sends it together with the next key.
test "backing out of a verdict to read a writer's letters doesn't name them" {
  run_as_written()
  Env.arguments = ["--case", "12"]
  Stdin.after(1s, "v")
  Stdin.after(2s, "\x1b1")
  Stdin.after(3s, "1")
  Stdin.after(4s, "q")
  expect main() == 0 and Stdout.out.contains("Letter 1 of 3")

  // A verdict would have been saved.
  expect not io.exists(default_book)
}

test "Esc closes every prompt, even if the next key arrives with it" {
  run_as_written()
  Env.arguments = ["--case", "12"]
  Fs.free_bytes = 0  // so that q asks first
  Stdin.after(1s, each("v", "v2", "/", "/till\rq"))
  Stdin.after(2s, "\x1b{each(1..=4)}")
  Stdin.after(3s, "\x03")
  expect main() == 130 and Stdout.out.contains("Letter 1 of 3")
}

test "Esc backs out of a new case, and Ctrl-C still ends the program at that question" {
  run_as_written()
  Env.arguments = ["--case", "2"]
  Stdin.after(1s, decline_all + "n")
  (keys, exit_code) = each(("\x1bq", 0), ("q", 130))
  Stdin.after(2s, keys)
  Stdin.after(3s, "\x03")
  expect Int(main()) == exit_code and Stdout.out.contains("Start a new case?")
}

test "a case number has to be a whole number from 1 up" {
  Env.arguments = ["--case", each("0", "-3", "x", "9223372036854775808")]
  expect main() == 2
}
