// What q and Ctrl-C do with work that the book's file lacks. These tests run the real main.
import file_details
import io
import unix { SignalKind }
import server/scenarios {
  HostProcess, main_host, read_file, read_file_bytes, remove_file, set_disk_fault, write_file,
}
import ./book { Book }
import ./book_file { encode, try_decoded }
import ./main
import ./shelf { FakeShelf, Shelf }
import ./testing/keys { decline_notes }
import ./testing/machine { Exit, leave, press, start }
import ./testing/old_files { finished, old_file, unfinished }
import ./testing/player { Player }
import ./testing/screens { case_rows }

fn book_bytes() -> List<u8> { read_file_bytes("book") else panic("there's no book") }

fn make_folder(path: Path) {
  main_host().run_function(() => io.make_folders(path) catch e { panic("{e}") })
}

fn remove_folder(path: Path) {
  main_host().run_function(() => io.remove(path) catch e { panic("{e}") })
}

fn set_mode(path: Path, mode: Int) {
  main_host().run_function(() => file_details.chmod(path, mode) catch e { panic("{e}") })
}

fn rows_at_next_start() -> List<Text> { case_rows(press(start("--book book"), "b", "New case")) }

test "quitting saves a verdict that wasn't saved, if the trouble has passed" with scenarios {
  scenarios.run(main.main, autostart: false, () => {
    game = start("--book book --case 12")
    _ = press(game, decline_notes(7), "(8 of 8)")
    aside = book_bytes()
    remove_file("book")
    make_folder("book")
    expect press(game, "vty", "wrote it").contains("Not saved")
    remove_folder("book")
    write_file("book", aside)
    leave(game, each(Exit.all))
    expect rows_at_next_start()[0].contains("8 of 8  Credit 45")
  })
}

test "quitting saves a book that was removed, or replaced by an earlier copy" with scenarios {
  scenarios.run(main.main, autostart: false, () => {
    game = start("--book book --case 12")
    _ = press(game, "vtyn", "(2 of 8)")
    earlier = book_bytes()
    _ = press(game, "vty", "Credit 20")
    if each(true, false) { remove_file("book") } else { write_file("book", earlier) }
    leave(game, each(Exit.all))
    expect rows_at_next_start()[0].contains("2 of 8  Credit 20")
  })
}

test "q asks first if another file is in the book's place, and leaves that alone" with scenarios {
  scenarios.run(main.main, autostart: false, () => {
    game = start("--book book --case 12")
    _ = press(game, "vty", "Credit 10")
    write_file("book", "hello")
    expect press(game, "q", "Quit without saving?").contains("Not saved")
    game.type_text("y")
    expect game.wait_for_exit(1s) == 0 and read_file("book") == "hello"
  })
}

test "quitting leaves an old book as it is, and saves its work if it was removed" with scenarios {
  scenarios.run(main.main, autostart: false, () => {
    contents = old_file(each(finished, unfinished))
    write_file("book", contents)
    (work, exit) = (work_on_disk(), each(Exit.all))
    leave(start("--book book"), exit)
    expect book_bytes() == contents

    game = start("--book book")
    remove_file("book")
    leave(game, exit)
    expect work_on_disk() == work
  })
}

test "a signal ends the game without saving a book that was removed" with scenarios {
  scenarios.run(main.main, autostart: false, () => {
    game = start("--book book --case 12")
    _ = press(game, "vty", "Credit 10")
    remove_file("book")
    (signal, code) = each<(SignalKind, Int)>((:term, 143), (:hup, 129))
    game.signal(signal)
    expect game.wait_for_exit(1s) == code and read_file_bytes("book") is none
  })
}

test "q doesn't trust a file that a failed save left in place, until it's synced" with scenarios {
  scenarios.run(main.main, autostart: false, () => {
    game = start("--book book --case 12")
    set_disk_fault(:error_after(1))
    expect press(game, "vty", "Credit 10").contains("Not saved")
    contents = book_bytes()
    _ = press(game, "q", "Quit without saving?")
    _ = press(game, "n", "q quit")
    set_disk_fault(:ok)
    leave(game, each(Exit.all))
    scenarios.power_loss()
    expect book_bytes() == contents and rows_at_next_start()[0].contains("1 of 8  Credit 10")
  })
}

// Presses q, and returns the line above the question.
fn reason_at_quit(game: HostProcess) -> Text {
  page = press(game, "q", "Quit without saving?")
  expect page.contains("Not saved")
  page.cut_text("\n  Quit without saving?").0.lines().last()?.trim() else panic("no line")
}

test "a book with the same rows in another order lets q quit, but is never overwritten"
    with scenarios {
  scenarios.run(main.main, autostart: false, () => {
    other = start("--book other --case 12")
    _ = press(other, "/while\r/till\rvty", "Credit 10")
    leave(other, :q)
    contents = read_file_bytes("other") else panic("it wasn't saved")

    game = start("--book book --case 12")
    _ = press(game, "/till\r/while\rvty", "Credit 10")
    write_file("book", contents)
    has_more_work = each(false, true)
    if has_more_work {
      expect press(game, "nvty", "Credit 20").contains("Not saved")
      expect reason_at_quit(game) == "The book's file has other work, which saving would lose."
    } else {
      leave(game, :q)
    }

    expect book_bytes() == contents
  })
}

test "q says if the lock is the trouble, on the smallest screen and with a long path"
    with scenarios {
  scenarios.run(main.main, autostart: false, () => {
    name = "b".repeat(150)
    make_folder("./{name}.lock")
    game = start("--book {name} --case 12")
    game.resize(72, 18)
    _ = press(game, "vty", "Not saved")
    expect reason_at_quit(game).contains(".lock")
  })
}

table Obstacle     | reason: Str {
  folder_for_lock  | "Can't use the .lock file: it's a folder."
  read_only_lock   | "Can't use the .lock file: access is denied."
  read_only_folder | "The book can't be written: access is denied."
  folder_for_book  | "The book can't be written: it's a folder."
  full_disk        | "The book can't be written: the disk is full."
  failing_disk     | "The book can't be written: the system reported an error."
  other_file       | "The file in the book's place isn't a casebook."
  damaged_book     | "The book's file is damaged, or from a newer game."
  other_book       | "The book's file has other work, which saving would lose."
  other_game       | "The book is in use by another game."
}

test "q says why the save failed, and mentions .lock only if that's the trouble" with scenarios {
  scenarios.run(main.main, autostart: false, () => {
    // The path mustn't get the lock blamed, and nor must a lock that can't be made for want of room
    // or rights that the book needs too.
    game = start("--book in.lock/book --case 12")
    remove_file("in.lock/book.lock")
    obstacle = each(Obstacle.all)
    match obstacle {
      :folder_for_lock => make_folder("in.lock/book.lock")
      :read_only_lock => {
        write_file("in.lock/book.lock", "")
        set_mode("in.lock/book.lock", 0o444)
      }
      :read_only_folder => set_mode("in.lock", 0o555)
      :folder_for_book => make_folder("in.lock/book")
      :full_disk => set_disk_fault(:full)
      :failing_disk => set_disk_fault(:error)
      :other_file => write_file("in.lock/book", "hello")
      :damaged_book => write_file("in.lock/book", concat([encode(Book()), "?"]))
      :other_book => write_file("in.lock/book", encode(with_another_case(Book())))
      :other_game => _ = start("--book in.lock/book")
    }

    _ = press(game, "vty", "Not saved")
    expect reason_at_quit(game) == obstacle.reason
  })
}

// The player gives a verdict or adds rows, or someone puts something else in the book's place.
type Step =
  | verdict
  | rows
  | no_file
  | empty_file
  | other_file
  | other_book
  | earlier_copy(u8)
  | later_copy

type Steps = List<Step> where it.size <= 7

// A line for each verdict and each row.
fn work_in(book: Book) -> Set<Text> {
  var work = Set<Text>()
  for number, entry in book.entries {
    for at, ruling in entry.rulings { work.add("{number} {at} {ruling.verdict}") }
    for at, sheet in entry.rulings.map(ruling => ruling.sheet) + [entry.open_sheet] {
      work.extend(sheet.map(habit => "{number} {at} {habit}"))
    }
  }

  work
}

fn with_another_case(take book: Book) -> Book {
  book.add_row(2, "The Regatta Cup", :till)
  book
}

// Returns the player's work, which a second game with a sound shelf keeps track of.
fn play(game: HostProcess, steps: [Step]) -> Book {
  var player = Player(12), copies: List<Book> = [Book()]
  for step in steps {
    match step {
      :verdict | :rows => {
        keys = if step is :verdict { "vtyn" } else { "/while\r/perhaps\r" }
        game.type_text(keys)
        scenarios.wait(1s)
        with Shelf = FakeShelf {} { _ = player.press(keys) }
        copies.push(player.app.book)
      }
      :no_file => remove_file("book")
      :empty_file => write_file("book", "")
      :other_file => write_file("book", "hello")
      :other_book => write_file("book", encode(with_another_case(Book())))
      :earlier_copy(at) => write_file("book", encode(copies[at % copies.size]))
      :later_copy => write_file("book", encode(with_another_case(player.app.book)))
    }
  }

  player.app.book
}

// This is none for a file that isn't a casebook.
fn work_on_disk() -> Set<Text>? {
  contents = read_file_bytes("book") else return Set()
  if contents.is_empty() { Set() } else { work_in(try try_decoded(contents)) }
}

fn book_stat() -> io.Stat? {
  main_host().run_function(() => io.stat("book") catch e { panic("{e}") })
}

fn check_quitting_after(steps: [Step], exit: Exit) {
  game = start("--book book --case 12")
  mine = work_in(play(game, steps))
  (found, contents, stat) = (work_on_disk(), read_file_bytes("book"), book_stat())
  is_lacking = not (found else Set()).has_all(mine)
  if is_lacking and found is some(theirs) and mine.has_all(theirs) {
    leave(game, exit)
    scenarios.power_loss()
    expect work_on_disk() == mine
    return
  }

  if is_lacking and exit is :q {
    expect press(game, "q", "Quit without saving?").contains("Not saved")
    game.type_text("y")
    expect game.wait_for_exit(1s) == 0
  } else {
    leave(game, exit)
  }

  expect read_file_bytes("book") == contents and book_stat() == stat
}

test "whatever became of the file, quitting loses no work unasked, and overwrites nobody's" (
  steps: Steps,
  exit: Exit,
) with scenarios {
  set_time_limit(120s)
  scenarios.run(main.main, autostart: false, () => check_quitting_after(steps, exit))
}

// Drawn steps may miss a kind of file, with no work, or after a row or a verdict.
test "quitting over each kind of file loses no work unasked, and overwrites nobody's"
    with scenarios {
  set_time_limit(120s)
  scenarios.run(main.main, autostart: false, () => {
    work = each<List<Step>>([], [:verdict, :rows], [:rows, :verdict])
    mishap =
      each<Step>(:no_file, :empty_file, :other_file, :other_book, :earlier_copy(1), :later_copy)
    check_quitting_after(work + [mishap], each(Exit.all))
  })
}
