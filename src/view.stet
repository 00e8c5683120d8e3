// The frame around the screens, and what's proved of every key.
import extra/term_ui as ui
import ./app { App, Prompt }
import ./book { Book }
import ./case_screen
import ./casebook_screen
import ./casefile
import ./commands
import ./hearing
import ./prompts
import ./shelf { Shelf }
import ./widgets { save_warning }

// A smaller screen would cut counts off, and longer lines are hard to read.
const min_columns = 72
const min_rows = 18
const max_columns = 100

// The note's border and padding take this many columns, and a page's margins and scrollbar the
// same.
pub const frame_columns = 4

// The question was already open, and the key that's being handled is y.
spec fn is_yes_to(question: Prompt, app: App) -> Bool {
  app.prompt == question and last ui.is_pressed(key, _, _) returned true and key == :char('y')
}

spec fn is_safe(book: Book) -> Bool {
  book.entries.is_empty()
    or (last Shelf.save(saved) returned :saved and identical(saved, book))
    or (last Shelf.load returned :found(kept) and book.may_quit_with(kept))
}

// This runs again after every key, so change the state only inside a handler.
pub fn show(edit app: App) {
  // No key changes the case or a verdict, until the case is summed up and the player has been asked
  // about a new one, or has opened one from the casebook.
  claim app.hearing.continues(old app.hearing)
    or ((old app).hearing.is_over()
      and (old app).page is :summary
      and (old app).prompt == :new_case)
    or ((old app).casebook_row is not none and ui.is_pressed(:enter, _, _) returned true)

  // No key takes a verdict out of the book, or changes one or its sheet.
  claim app.book.continues(old app.book)

  // Unless the player is warned, the book is the one that was last saved.
  claim if app.is_saved() {
    ((old app).is_saved() and identical(app.book, old app.book))
      or (last Shelf.save(saved) returned :saved and identical(saved, app.book))
  }

  // The game quits unasked only if there's no work, or it has just saved it all or seen it there.
  claim ui.quit never called
    or ((old app).prompt == :quit and ui.is_pressed(:char('y'), _, _) returned true)
    or is_safe(app.book)

  // Only y gives a verdict, at the question that names it. Nothing tries one out, even on a copy.
  claim before hearing.Hearing.give(_, verdict) { is_yes_to(:confirm(verdict), old app) }

  // Nor does it compose the case again, to look ahead in it. Only y at "Start a new case?" begins
  // one, or Enter in the casebook.
  claim before casefile.Case.new(_) {
    is_yes_to(:new_case, old app)
      or (last ui.is_pressed(key, _, _) returned true
        and key == :enter
        and (old app).casebook_row is not none)
  }

  // Nothing is done to a case between opening it and showing it.
  claim casefile.Case.new never called or app.is_just_opened()

  ui.with_size((columns, rows) => {
    if columns < min_columns or rows < min_rows {
      too_small(edit app)
    } else {
      used = min(columns, max_columns)
      ui.row(height: :fill, padding: ((columns - used) / 2, 0), () => {
        ui.column(width: :fixed(used), () => match app.casebook_row {
          none => case_screen.show(edit app, used - frame_columns)
          some(row) => casebook_screen.show(edit app, row, used - frame_columns)
        })
      })
    }
  })
}

fn too_small(edit app: App) {
  save_warning(app)
  if app.prompt == :quit {
    prompts.quit_prompt(edit app)
  } else {
    ui.text("Please enlarge the terminal to {min_columns} by {min_rows}, or press q to quit.")
    commands.quit_key(edit app)
  }
}
