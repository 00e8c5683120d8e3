import system { FsError }
import ./book { Book }

// Why the book can't be opened or saved.
pub type Trouble =
  | not_a_casebook
  | damaged  // The first line is right, but the rest makes no sense to this game.
  | other_work
  | in_use
  | lock(FsError)
  | disk(FsError)

// This leaves the path out, which could be too long to show, or have ".lock" in it.
pub fn Trouble.reason(self) -> Text {
  match self {
    :not_a_casebook => "The file in the book's place isn't a casebook."
    :damaged => "The book's file is damaged, or from a newer game."
    :other_work => "The book's file has other work, which saving would lose."
    :in_use => "The book is in use by another game."
    :lock(error) => "Can't use the .lock file: {briefly(error)}."
    :disk(error) => "The book can't be written: {briefly(error)}."
  }
}

// A reason has to fit on one line of the smallest screen.
fn briefly(error: FsError) -> Text {
  if error is :not_file { "it isn't a plain file" } else { "{error}" }
}

// Where the book is kept between games. `saved` means that it would survive a power cut.
pub port Shelf {
  save(book: Book) keeps within forever -> saved | failed(Trouble)

  // What's there now, which anyone may have removed or replaced since the last save.
  load() readonly within forever -> found(Book) | failed

  // Makes what's there survive a power cut, without changing it.
  sync() keeps within forever -> saved | failed
}
