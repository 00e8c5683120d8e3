// Times the built program, PROGRAM, on a book of 1,000 cases whose sheets are fuller than any real
// one.
import exec
import io
import net
import settings
import tasks
import extra/tui
import /src/book { Book }
import /src/book_file
import /src/habits { Habit }

const title = "The Golden Trowel"

fn write_book() {
  small_habits = Habit.all.filter(habit => habit.kind is :small)
  var book = Book()
  for number in 1001..=2000 {
    for _ in 0..8 {
      for habit in Habit.all[1..] { book.add_row(number, title, habit) }
      book.add_ruling(number, title, :too_thin, :too_cautious, small_habits, :imitating(2))
    }
  }

  io.make_folders(".local/share/whowrote")
  io.save(".local/share/whowrote/casebook", book_file.encode(book))
}

// Types the keys, and waits for the screen to show `text`, which mustn't take longer than `limit`.
fn press(terminal: net.Conn, edit screen: tui.Pane, keys: Str, text: Str, limit: Duration) {
  start = Clock.monotonic()
  terminal.add(keys.bytes)
  while not screen.frame(0).text().contains(text) {
    output = tasks.limit_waits(10s, () => terminal.next()) catch _ { none }
    _ = screen.push(output else panic("it didn't show {text}, but {screen.frame(0).text()}"))
  }

  taken = Clock.monotonic() - start
  Console.print("{text}: {taken}")
  if taken > limit { panic("it took {taken} to show {text}") }
}

fn main() {
  write_book()
  program = settings.program("PROGRAM") else panic("PROGRAM isn't set")
  options = exec.Start {
    input: :terminal,
    output: :terminal,
    rows: 18,
    columns: 72,
    input_permit: exec.any_input(),
    settings: [exec.EnvVar { name: "HOME", value: "." }],
  }

  :started(child) = exec.start(program, options) else panic("it didn't start")
  terminal = Exec.stream(child, :input) else panic("it has no terminal")
  var screen = tui.Pane.new(72, 18, 0)
  press(terminal, edit screen, "", "(1 of 8)", 1s)

  // These limits leave room for a slow machine that's running other tests too.
  press(terminal, edit screen, "b", "while vs whilst: missed 8000 of 8000", 500ms)
  press(terminal, edit screen, "\x1b[B".repeat(100), "Case 1901", 5s)
  press(terminal, edit screen, "bvt", "wrote it", 1s)
  press(terminal, edit screen, "b\x1b[B\x1b[B\r", "Case closed", 1s)
  if screen.frame(0).text().contains("Not saved") { panic("it didn't save") }

  terminal.add("q".bytes)
  while tasks.limit_waits(10s, () => terminal.next()) is not none {}
  if not exec.wait_for_end(child) is :exited(0) { panic("it didn't end cleanly") }
}
