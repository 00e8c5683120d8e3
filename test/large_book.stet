// Times the built program, PROGRAM, on a book of 1,000 cases whose sheets are fuller than any real
// one. It starts as a book from before guises were kept, and is timed again once it's been saved.
import bytes { Bytes }
import io
import /src/book { Book }
import /src/book_file
import /src/habits { Habit }
import /src/hearing { Outcome, Verdict }
import ./game { Game }

data OldRuling { verdict: Verdict, sheet: List<Habit>, outcome: Outcome, small_habits: List<Habit> }
data OldEntry { title: Text, rulings: List<OldRuling>, last_change: Int }
data OldBook { entries: Map<Int, OldEntry>, change_count: Int }

OldBook is Bytes

fn write_old_book() {
  ruling = OldRuling {
    verdict: :too_thin,
    sheet: copy Habit.all[1..],
    outcome: :too_cautious,
    small_habits: Habit.all.filter(habit => habit.kind is :small),
  }

  var entries = Map<Int, OldEntry>()
  for number in 1001..=2000 {
    entries[number] = OldEntry {
      title: "The Golden Trowel",
      rulings: List.filled(8, ruling),
      last_change: number,
    }
  }

  // This is the unfinished case that the game opens.
  entries[12] = OldEntry { title: "The Paste Tiara", rulings: [], last_change: 1 }
  book = bytes.try_decode<Book>(bytes.encode(OldBook { entries, change_count: 2000 }))
    else panic("an old book can't be read")
  io.make_folders(".local/share/whowrote")
  io.save(".local/share/whowrote/casebook", book_file.encode(book))
}

fn check_time(step: Str, start: MonotonicTime, limit: Duration) {
  taken = Clock.monotonic() - start
  Console.print("{step}: {taken}")
  if taken > limit { panic("{step} took {taken}") }
}

// Types the keys, and waits for the screen to show `text`, which mustn't take longer than `limit`.
fn press_within(edit game: Game, keys: Str, text: Str, limit: Duration) {
  start = Clock.monotonic()
  game.press(keys, text)
  check_time("showing {text}", start, limit)
}

// Gives a verdict on this note of case 12, whose first note has a "while".
fn play(note: Int, time_to_start: Duration) {
  var game = Game.start(72, 18)
  press_within(edit game, "", "({note} of 8)", time_to_start)

  // These limits leave room for a slow machine that's running other tests too.
  missed = 7999 + note
  press_within(edit game, "b", "while vs whilst: missed {missed} of {missed}", 500ms)
  press_within(edit game, "\x1b[B".repeat(101), "Case 1901", 5s)
  if not game.screen().contains("Credit 24  Fooled by 0 of ") { panic("it has no figure") }
  press_within(edit game, "bvty", "wrote it", 1s)
  press_within(edit game, "b\x1b[B\x1b[B\r", "Case closed", 1s)
  if game.screen().contains("Not saved") { panic("it didn't save") }

  // The first sitting has to save the whole book as it quits, and the second only to read it.
  if note == 1 { io.remove(".local/share/whowrote/casebook") }
  start = Clock.monotonic()
  game.quit()
  check_time("quitting", start, 1s)
}

fn main() {
  write_old_book()
  play(1, 5s)
  play(2, 1s)
}
