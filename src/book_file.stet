// The book on disk: a line that says what it is, a checksum, and the Book. A save replaces the
// whole file in one step, so a crash leaves either the old book or the new one.
import bytes
import crc
import file_details
import io
import system { FsError }
import ./book { Book }
import ./shelf { Shelf, Trouble }

const first_line = "Who Wrote This Note casebook\n"
const header_size = first_line.size + 4

// Without the checksum, a damaged book could show other verdicts or figures than were saved.
fn header(body: [u8]) -> List<u8> { concat([first_line, crc.crc32(0, body).be_bytes()]) }

pub fn encode(book: Book) -> List<u8> {
  body = bytes.encode(book)
  concat([header(body), body])
}

// Takes a file that `refuse_other_file` has let through, so whatever is wrong with it is damage.
fn decode(contents: [u8]) -> Book {
  body = contents.slice(header_size, contents.size) else fail Trouble.damaged
  if not contents.starts_with(header(body)) { fail Trouble.damaged }
  bytes.try_decode<Book>(body) else fail Trouble.damaged
}

// Returns none if the file is missing or empty, which counts as a new book.
fn existing_file(path: Path) -> io.File? {
  file = file_details.open_regular_file(path) catch io.Error { reason: :missing, .. } {
    return none
  }

  if file.size() == 0 { none } else { file }
}

// Call this before reading a file whole, since one that isn't a casebook may be huge.
fn refuse_other_file(file: io.File) {
  if file.read_exact(0, first_line.size) != copy first_line.bytes { fail Trouble.not_a_casebook }
}

fn read_book(path: Path) -> Book {
  file = existing_file(path) else return Book()
  refuse_other_file(file)
  decode(file.read_all())
}

// What's locked is a file beside the book, since a lock on the book itself would end with the next
// save. It's shared because the view, which saves, runs in a task of its own.
shared type Lock { held: (io.File, io.Stat)? = none }

fn Lock.is_on(self, stat: io.Stat) -> Bool { @held is some((_, own)) and own.is_same_file(stat) }

fn Lock.keep(edit self, take file: io.File, stat: io.Stat) { @held = (file, stat) }

shared port OwnLock = Lock { is_on, keep }
default OwnLock = Lock {}

pub type BookFile { path: Path, folder: Path }

// Reads the book, and locks it for the rest of the game. `folder` is the one that `path` is in.
pub fn open(path: Path, folder: Path) -> (BookFile, Book) {
  // This look is only to leave no lock beside some other file. Until the lock is held, another game
  // could still add to the book.
  _ = read_book(path)

  file = BookFile { path, folder }
  file.hold() catch e {
    // Any other failure is of a disk that can't be written. Play goes on, and a save tries again.
    if e is Trouble(:in_use) { fail Trouble.in_use }
  }

  (file, read_book(path))
}

fn BookFile.hold(self) {
  if not io.exists(@folder) { io.make_folders(@folder) }
  lock: Path = "{file_details.resolve_link(@path)}.lock"
  take_lock(lock) catch e { fail lock_trouble(lock, e.reason) }
}

// The lock isn't to blame for what would stop the book too, such as a folder that can't be written.
fn lock_trouble(lock: Path, error: FsError) -> Trouble {
  match error {
    :busy => :in_use
    :full | :read_only | :too_many => :disk(error)
    :invalid => :lock(error)  // Its name is too long, though the book's isn't.
    else => if io.exists(lock) { :lock(error) } else { :disk(error) }
  }
}

// Takes the lock, unless this game has it and it's still in its place.
fn take_lock(lock: Path) {
  file = io.open_to_write(lock, durable: false)
  stat = file.stat()
  if OwnLock.is_on(stat) { return }
  file.lock(wait: 0s)
  OwnLock.keep(file, stat)
}

fn BookFile.write(self, book: Book) {
  @hold()

  // An update reads the whole file, so look at its first line beforehand.
  if existing_file(@path) is some(file) { refuse_other_file(file) }
  io.update(@path, wait: 0s, found => {
    // The lock doesn't stop someone from copying another book here, or removing the lock.
    if found is some(contents) and not contents.is_empty() {
      if not book.may_overwrite(decode(contents)) { fail Trouble.other_work }
    }

    encode(book)
  })
}

pub BookFile is Shelf {
  fn save(self, book: Book) -> Shelf.save {
    @write(book) catch e {
      return :failed(match e {
        Trouble(trouble) => trouble
        io.Error(error) => :disk(error.reason)
      })
    }

    :saved
  }

  fn load(self) -> Shelf.load {
    :found(read_book(@path) catch _ { return :failed })
  }

  fn sync(self) -> Shelf.sync {
    io.sync(@path) catch _ { return :failed }
    io.sync_parent(file_details.resolve_link(@path)) catch _ { return :failed }
    :saved
  }
}
