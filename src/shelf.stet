import ./book { Book }

// Where the book is kept between games. `saved` means that it would survive a power cut.
pub port Shelf {
  save(book: Book) keeps within forever -> saved | failed
}
