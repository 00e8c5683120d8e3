// These tests run the real main again and again, on a simulated machine that can crash.
import file_details
import extra/term_ui as ui
import server/scenarios {
  main_host, read_file, read_file_bytes, run_command, set_disk_fault, start_command, write_file,
}
import ./book_file { decoded }
import ./main
import ./testing/keys { decline_all, down, escape, judge_notes }
import ./testing/machine { frame, kill, press, screen, start }
import ./testing/old_files { finished, old_file, unfinished }
import ./testing/screens { case_rows, casebook_lines, labels }

fn expect_refusal(path: Str, message: Str) {
  result = run_command("--book {path}", has_terminal: true)
  expect result.exit_code == 1 and (result.stdout + result.stderr).trim() == "whowrote: {message}"
}

test "however the game ends, it reopens where it was" with scenarios {
  scenarios.run(main.main, autostart: false, settings: ["HOME=/home/jo"], () => {
    book = each("", "--book new/folder/book")
    game = start("--case 12 {book}")
    _ = press(game, "/till\rvtyn/perhaps\r", "perhaps vs maybe")
    match each(0..5) {
      0 => game.type_text("q")
      1 => game.type_text("\x03")
      2 => game.signal(:kill)
      3 => game.signal(:hup)
      else => scenarios.power_loss()
    }

    expect game.wait_for_exit(1s) is not none
    page = screen(start(book))
    expect ["case 12 ", "(2 of 8)", "Credit 10"].all(text => page.contains(text))
    expect labels(page) == ["perhaps vs maybe"]
  })
}

test "case 12 reopens with the cursor on the first word, of an imitation too" with scenarios {
  scenarios.run(main.main, autostart: false, () => {
    var game = start("--book book --case 12")
    for (keys, word) in [("vtynvtyq", "Call"), ("vtyq", "The")] {
      game.type_text(keys)
      expect game.wait_for_exit(1s) == 0
      game = start("--book book")
      expect ui.highlighted_text(frame(game)).words().list() == [word, "w", "Sheet"]
    }
  })
}

test "the casebook outlasts each game, which opens the unfinished case unless told another"
    with scenarios {
  scenarios.run(main.main, autostart: false, () => {
    first = start("--book book --case 12")
    _ = press(first, "/till\rvtyn/perhaps\rv1y", "A lucky guess, +3")
    _ = press(first, "nv3y", "Wrongly accused, +0")
    kill(first)

    second = start("--book book --case 2")
    casebook = press(second, decline_all + "b", "perhaps vs maybe: missed 6 of 7")
    kill(second)

    third = start("--book book")
    expect ["case 12 ", "(4 of 8)", "Credit 13"].all(text => screen(third).contains(text))
    _ = press(third, "b{down}\r", "38 of 80")
    kill(third)

    fourth = start("--book book --case 2")
    expect screen(fourth).contains("38 of 80") and press(fourth, "b", "New case") == casebook
  })
}

test "the rest of a stalled key or turn of the wheel gives no verdict" with scenarios {
  scenarios.run(main.main, autostart: false, () => {
    game = start("--book book --case 12")
    _ = press(game, "v", "t too thin")
    for keys in [escape + "[", each<Text>("<65;20;13M", "4~", "1;5C", "1")] {
      game.type_text(keys)
      scenarios.wait(200ms)
    }

    expect not screen(game).contains("wrote it")
    expect case_rows(press(game, escape + "b", "New case")) == []
    game.type_text("q")
    expect game.wait_for_exit(1s) == 0 and read_file_bytes("book") is none
  })
}

test "a second game can't have a book that's in use, by any name, until the first ends"
    with scenarios {
  scenarios.run(main.main, autostart: false, () => {
    main_host()
      .run_function(() => file_details.make_symlink("book", "link") catch e { panic("{e}") })
    game = start("--book book --case 1")
    _ = press(game, each("/zebra\r", "vty") + "b", "New case")
    before = read_file_bytes("book")
    set_disk_fault(each<scenarios.DiskFault>(:ok, :error), optional: true)
    for path in ["book", "./book", "link"] {
      expect_refusal(path, "{path} is in use by another game")
    }

    expect read_file_bytes("book") == before
    _ = start("--book other")
    kill(game)
    _ = start("--book book")
  })
}

test "of three games that start together, one plays" with scenarios {
  scenarios.run(main.main, autostart: false, () => {
    games =
      [1, 2, 3].map(number => start_command("--book book --case {number}", has_terminal: true))
    scenarios.wait(1s)
    expect games.count(game => game.exit_code() == 1) == 2
    expect games.count(game => screen(game).contains("(1 of 8)")) == 1
  })
}

test "what isn't a casebook is named and left alone, and an empty book plays" with scenarios {
  scenarios.run(main.main, autostart: false, files: [("in/book", "hello"), ("empty", "")], () => {
    expect_refusal("in/book", "in/book isn't a casebook")
    expect_refusal("in", "can't read the casebook ./in: it's a folder")
    expect read_file("in/book") == "hello" and read_file("in/book.lock") is none
    expect not press(start("--book empty"), "b", "New case").contains(" of ")
  })
}

test "with no HOME and no --book, the game asks where the casebook is" with scenarios {
  scenarios.run(main.main, autostart: false, () => {
    result = run_command("")
    expect result.exit_code == 1 and result.stdout == ""
    expect result.stderr
      == "whowrote: HOME: it isn't set, so say where the casebook is with --book\n"
  })
}

test "a damaged book is called so, and left alone" with scenarios {
  scenarios.run(main.main, autostart: false, () => {
    game = start("--book book --case 12")
    game.type_text("vtynvtyq")
    expect game.wait_for_exit(1s) == 0
    var damaged = read_file_bytes("book") else panic("it wasn't saved")
    last = damaged.pop() else panic("it's empty")
    if each(false, true) { damaged.push(last ^ 1) }
    write_file("book", damaged)
    expect_refusal("book", "book is a damaged casebook, or one from a newer game")
    expect read_file_bytes("book") == damaged
  })
}

test "after a save fails, play goes on, and the next change saves it all" with scenarios {
  scenarios.run(main.main, autostart: false, () => {
    // The disk may be too full even for the lock.
    (fault, is_from_start) =
      each<(scenarios.DiskFault, Bool)>((:full, true), (:full, false), (:error, false))
    if is_from_start { set_disk_fault(fault) }
    game = start("--book in/book --case 12")
    if not is_from_start { set_disk_fault(fault) }
    expect press(game, "vty", "Rightly declined, +10").contains("Not saved")
    _ = press(game, "q", "Quit without saving?")
    _ = press(game, escape, "n next note")
    set_disk_fault(:ok)
    expect not press(game, "n/perhaps\r", "(2 of 8)").contains("Not saved")
    expect_refusal("in/book", "in/book is in use by another game")
    scenarios.power_loss()

    again = start("--book in/book")
    expect screen(again).contains("Credit 10") and labels(screen(again)) == ["perhaps vs maybe"]
    expect labels(press(again, "p", "(1 of 8)")).count(label => label.ends_with("*")) == 6
  })
}

test "a save doesn't overwrite other work that was put in the book's place" with scenarios {
  scenarios.run(main.main, autostart: false, () => {
    (number, keys) = each((2, "vty"), (12, "v1y"), (12, "/till\r"))
    _ = press(start("--book other --case {number}"), keys + "b", "New case")
    other = read_file_bytes("other") else panic("it wasn't saved")
    game = start("--book book --case 12")
    for contents in [other, copy "hello".bytes] {
      write_file("book", contents)
      expect press(game, "vtyb", "New case").contains("Not saved")
        and read_file_bytes("book") == contents
      _ = press(game, "bn", "v verdict")
    }
  })
}

test "an old book is left alone until a change, and then saved with all its work" with scenarios {
  scenarios.run(main.main, autostart: false, () => {
    write_file("book", old_file(unfinished))
    game = start("--book book")
    expect screen(game).contains("(5 of 8)") and labels(screen(game)) == ["; vs :"]
    expect read_file_bytes("book") == old_file(unfinished)
    expect not press(game, "vty", "wrote it").contains("Not saved")
    casebook = press(game, "b", "New case")
    scenarios.power_loss()

    saved = decoded(read_file_bytes("book") else panic("it's gone"))
    expect saved.may_overwrite(decoded(old_file(unfinished)))
    expect not saved.lacks_guises(12)
    expect press(start("--book book"), "b", "New case") == casebook
  })
}

test "an old book's cases get their figures unopened, and keep them after a kill" with scenarios {
  scenarios.run(main.main, autostart: false, () => {
    write_file("book", old_file(finished))
    game = start("--book book --case 12")
    expect casebook_lines(press(game, "b", "New case")) == [
      "Verdicts",
      "0 well named, 2 rightly declined",
      "0 lucky guesses, 6 too cautious, 8 wrongly accused",
      "Habits to look out for",
      "while vs whilst: missed 11 of 11",
      "; vs :: missed 10 of 10",
      "among vs amongst: missed 9 of 9",
      "New case",
      "Case 1 The Golden Trowel 8 of 8 Credit 0 Fooled by 1 of 4",
      "Case 3 The Golden Trowel 8 of 8 Credit 38 Fooled by 0 of 5",
    ]

    rows: List<Text> = [
      "Case 12  The Paste Tiara    8 of 8  Credit 36  Fooled by 2 of 4",
      "Case 1   The Golden Trowel  8 of 8  Credit 0   Fooled by 1 of 4",
      "Case 3   The Golden Trowel  8 of 8  Credit 38  Fooled by 0 of 5",
    ]
    expect case_rows(press(game, "b{judge_notes("ttt122t2")}b", "Credit 36  Fooled")) == rows
    kill(game)
    expect case_rows(press(start("--book book"), "b", "New case")) == rows
  })
}

test "a case's figure is the same after the game is killed" with scenarios {
  scenarios.run(main.main, autostart: false, () => {
    game = start("--book book --case 12")
    _ = press(game, judge_notes("ttt122t2"), "Case closed")
    kill(game)
    expect case_rows(press(start("--book book"), "b", "New case"))
      == ["Case 12  The Paste Tiara    8 of 8  Credit 36  Fooled by 2 of 4"]
  })
}

test "a save doesn't overwrite an old book that has other verdicts on the same notes"
    with scenarios {
  scenarios.run(main.main, autostart: false, () => {
    game = start("--book book --case 3")
    _ = press(game, decline_all, "Case closed")
    kill(game)

    again = start("--book book --case 1")
    _ = press(again, judge_notes("3333333"), "(8 of 8)")
    write_file("book", old_file(finished))
    (keys, is_same) = each(("v3y", true), ("v2y", false))
    expect press(again, keys, "wrote it").contains("Not saved") != is_same
    expect (read_file_bytes("book") == old_file(finished)) != is_same
  })
}

test "whatever fails, a tally that was shown without a warning is in the book" with scenarios {
  set_time_limit(120s)
  scenarios.run(main.main, autostart: false, () => {
    game = start("--book book --case 12")
    var promised = 0
    simulate(
      () => for note in 1..=2 {
        if game.exit_code() is not none { break }
        game.type_text("nvty")
        scenarios.wait(1s)
        page = screen(game)
        if page.contains("Credit {10 * note}") and not page.contains("Not saved") {
          promised = note
        }
      }
    )

    scenarios.power_loss()
    page = screen(start("--book book --case 12"))
    expect [0, 1, 2].any(kept => kept >= promised and page.contains("Credit {10 * kept}"))
  })
}
