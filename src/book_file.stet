// The book on disk: a line that says what it is, a checksum, and the Book. A save replaces the
// whole file in one step, so a crash leaves either the old book or the new one.
import bytes
import crc
import file_details
import io
import ./book { Book }
import ./shelf { Shelf }

const first_line = "Who Wrote This Note casebook\n"

pub type NotACasebook {}

pub fn encode(book: Book) -> List<u8> {
  body = bytes.encode(book)
  concat([first_line, crc.crc32(0, body).be_bytes(), body])
}

// Without the checksum, a damaged book could show other verdicts or figures than were saved.
fn decode(contents: [u8]) -> Book? {
  rest = try contents.strip_prefix(first_line)
  checksum = try rest.be32(0)
  body = rest[4..]
  if checksum == crc.crc32(0, body) { bytes.try_decode<Book>(body) } else { none }
}

fn load(path: Path) -> Book {
  file = file_details.open_regular_file(path) catch io.Error { reason: :missing, .. } {
    return Book()
  }

  if file.size() == 0 { return Book() }

  // Some other file may be too large to read whole.
  if file.read_exact(0, first_line.size) != copy first_line.bytes { fail NotACasebook {} }
  decode(file.read_all()) else fail NotACasebook {}
}

pub type BookFile { path: Path, folder: Path }

// `folder` is the one that `path` is in.
pub fn open(path: Path, folder: Path) -> (BookFile, Book) {
  (BookFile { path, folder }, load(path))
}

fn BookFile.write(self, book: Book) {
  io.make_folders(@folder)
  io.save(@path, encode(book))
}

pub BookFile is Shelf {
  fn save(self, book: Book) -> Shelf.save {
    @write(book) catch _ { return :failed }
    :saved
  }
}
