// Who Wrote This Note: a game of telling writers apart by their habits.
import cli
import io
import screen_io { ScreenIo }
import settings
import tasks
import terminal
import extra/term_ui as ui
import ./app { App }
import ./book_file
import ./casefile { CaseNumber }
import ./old_books { bring_up_to_date }
import ./shelf { Shelf, Trouble }
import ./view

// Work out who wrote each disputed note, as a court's language consultant.
data Options {
  case: CaseNumber?,  // open this case, and not the last unfinished one
  book: cli.File?,    // keep the casebook here, and not in ~/.local/share/whowrote/casebook
}

Options is cli.Cli { case as "--case NUMBER", book as "--book PATH" }

// How long the program has to finish after a signal such as SIGTERM.
const time_to_stop = 5s

// The game has no Alt keys, so Esc and a quick second key are two keys. Read as one, they'd leave a
// prompt open to take the key after them as its answer.
const ui_options = ui.Options { uses_alt: false }

fn play(edit app: App) -> ui.Ending {
  ending = ui.run(
    edit app,
    ui_options,
    (edit draft, edit provider) => with ui.View = edit provider { view.show(edit draft) },
  )

  // Ctrl-C ends the game even if this fails. A signal, which cancels the task, ends it at once.
  if ending is :interrupted and not tasks.is_canceled() { _ = app.save_if_lacking() }
  ending
}

// Takes over the terminal, runs the view until it ends, and then puts the terminal back.
fn run_on_screen(edit app: App) -> ui.Ending {
  (ending, received) =
    terminal.full_screen(time_to_stop, screen => with ScreenIo = screen.io() { play(edit app) })

  // If a signal stopped the program, it exits by that signal once main has returned.
  if received is some(signal) { Signals.exit_with_signal(signal) }
  ending
}

// Returns the book's path, and the folder that it's in.
fn book_place(book: cli.File?) -> (Path, Path) {
  if book is some(file) { return (file.path(), "{file.setting().parent_folder()}") }
  folder = settings.path("HOME/.local/share/whowrote")
    else fail settings.invalid("HOME", "it isn't set, so say where the casebook is with --book")
  ("{folder}/casebook", folder)
}

fn main() -> u8 {
  // Nothing is done to the first case between opening it and showing it.
  claim before ui.run<App>(first, _, _) { first.is_just_opened() }

  options = cli.read<Options>("whowrote") catch e { return cli.report(e) }
  (path, folder) = book_place(options.book) catch e { return io.report(1, "whowrote: {e}") }
  var (file, book) = book_file.open(path, folder) catch e {
    io.print_error(match e {
      Trouble(:not_a_casebook) => "whowrote: {path.display()} isn't a casebook"
      Trouble(:damaged) =>
        "whowrote: {path.display()} is a damaged casebook, or one from a newer game"
      Trouble(:in_use) => "whowrote: {path.display()} is in use by another game"
      Trouble(:other_work | :lock(_) | :disk(_)) => panic("only a save has this trouble")
      io.Error(reason) => "whowrote: can't read the casebook {reason.unquoted()}"
    })

    return 1
  }

  bring_up_to_date(edit book)
  var app = App(options.case else book.last_unfinished() else book.random_number(), book)
  ending = with Shelf = file { run_on_screen(edit app) } catch e {
    return io.report(1, "whowrote: can't use the terminal: {e}")
  }

  match ending {
    :quit => 0
    :interrupted => 130  // as a shell reports Ctrl-C
  }
}
