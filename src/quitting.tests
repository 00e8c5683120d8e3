// What q and Ctrl-C do with work that the book's file lacks. These tests run the real main.
import io
import server/scenarios {
  HostProcess, main_host, read_file, read_file_bytes, remove_file, write_file,
}
import ./casebook { case_rows }
import ./main
import ./sittings { press, start }

table Exit | key: Str | code: Int {
  q        | "q"      | 0
  ctrl_c   | "\x03"   | 130
}

fn leave(game: HostProcess, exit: Exit) {
  game.type_text(exit.key)
  expect game.wait_for_exit(1s) == exit.code
}

fn book_bytes() -> List<u8> { read_file_bytes("book") else panic("there's no book") }

fn make_folder(path: Path) {
  main_host().run_function(() => io.make_folders(path) catch e { panic("{e}") })
}

fn remove_folder(path: Path) {
  main_host().run_function(() => io.remove(path) catch e { panic("{e}") })
}

fn rows_at_next_start() -> List<Text> { case_rows(press(start("--book book"), "b", "New case")) }

test "quitting saves a verdict that wasn't saved, if the trouble has passed" with scenarios {
  scenarios.run(main.main, autostart: false, () => {
    game = start("--book book --case 12")
    _ = press(game, "vtyn".repeat(7), "(8 of 8)")
    aside = book_bytes()
    remove_file("book")
    make_folder("book")
    expect press(game, "vty", "wrote it").contains("Not saved")
    remove_folder("book")
    write_file("book", aside)
    leave(game, each(Exit.all))
    expect rows_at_next_start()[0].contains("8 of 8  Credit 45")
  })
}

test "quitting saves a book that was removed, or replaced by an earlier copy" with scenarios {
  scenarios.run(main.main, autostart: false, () => {
    game = start("--book book --case 12")
    _ = press(game, "vtyn", "(2 of 8)")
    earlier = book_bytes()
    _ = press(game, "vty", "Credit 20")
    if each(true, false) { remove_file("book") } else { write_file("book", earlier) }
    leave(game, each(Exit.all))
    expect rows_at_next_start()[0].contains("2 of 8  Credit 20")
  })
}

test "q asks first if another file is in the book's place, and leaves that alone" with scenarios {
  scenarios.run(main.main, autostart: false, () => {
    game = start("--book book --case 12")
    _ = press(game, "vty", "Credit 10")
    write_file("book", "hello")
    expect press(game, "q", "Quit without saving?").contains("Not saved")
    game.type_text("y")
    expect game.wait_for_exit(1s) == 0 and read_file("book") == "hello"
  })
}
