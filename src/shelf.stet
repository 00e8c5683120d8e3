import ./book { Book }

// Where the book is kept between games. `saved` means that it would survive a power cut.
pub port Shelf {
  save(book: Book) keeps within forever -> saved | failed

  // What's there now, which anyone may have removed or replaced since the last save.
  load() readonly within forever -> found(Book) | failed

  // Makes what's there survive a power cut, without changing it.
  sync() keeps within forever -> saved | failed
}
