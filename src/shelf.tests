pub type FakeShelf { pub book: Book = Book(), pub is_broken: Bool = false }

pub FakeShelf is Shelf {
  fn save(edit self, book: Book) -> Shelf.save {
    if @is_broken { return :failed(:disk(:full)) }
    @book = book
    :saved
  }

  fn load(self) -> Shelf.load { :found(@book) }

  fn sync(self) -> Shelf.sync {
    if @is_broken { :failed } else { :saved }
  }
}
