// The book on disk: a line that says what it is, a checksum, and the Book. A save replaces the
// whole file in one step, so a crash leaves either the old book or the new one.
import bytes
import crc
import file_details
import io
import system { FsError }
import ./book { Book }
import ./shelf { Shelf, Trouble }

const first_line = "Who Wrote This Note casebook\n"

pub type NotACasebook {}
pub type Damaged {}  // The first line is right, but the rest makes no sense to this game.
pub type InUse {}

pub fn encode(book: Book) -> List<u8> {
  body = bytes.encode(book)
  concat([first_line, crc.crc32(0, body).be_bytes(), body])
}

// Without the checksum, a damaged book could show other verdicts or figures than were saved.
fn decode(contents: [u8]) -> Book? {
  rest = try contents.strip_prefix(first_line)
  checksum = try rest.be32(0)
  body = rest[4..]
  if checksum == crc.crc32(0, body) { bytes.try_decode<Book>(body) } else { none }
}

// Checks just the first line, since some other file may be too large to read whole. Returns none if
// the file is missing or empty.
fn open_casebook(path: Path) -> io.File? {
  file = file_details.open_regular_file(path) catch io.Error { reason: :missing, .. } {
    return none
  }

  if file.size() == 0 { return none }
  if file.read_exact(0, first_line.size) != copy first_line.bytes { fail NotACasebook {} }
  file
}

fn load(path: Path) -> Book {
  file = open_casebook(path) else return Book()
  decode(file.read_all()) else fail Damaged {}
}

// What's locked is a file beside the book, since a lock on the book itself would end with the next
// save. It's shared because the view, which saves, runs in a task of its own.
shared type Lock { held: (io.File, io.Stat)? = none }

fn Lock.is_on(self, stat: io.Stat) -> Bool { @held is some((_, own)) and own.is_same_file(stat) }

fn Lock.keep(edit self, take file: io.File, stat: io.Stat) { @held = (file, stat) }

shared port OwnLock = Lock { is_on, keep }
default OwnLock = Lock {}

pub type BookFile { path: Path, folder: Path }

// `folder` is the one that `path` is in.
pub fn open(path: Path, folder: Path) -> (BookFile, Book) {
  // This look is only to leave no lock beside some other file. Until the lock is held, another game
  // could still add to the book.
  _ = load(path)

  file = BookFile { path, folder }
  file.hold() catch e {
    // Any other failure is of a disk that can't be written. Play goes on, and a save tries again.
    if e is Trouble(:in_use) { fail InUse {} }
  }

  (file, load(path))
}

fn BookFile.hold(self) {
  if not io.exists(@folder) { io.make_folders(@folder) }
  lock: Path = "{file_details.resolve_link(@path)}.lock"
  take_lock(lock) catch e { fail lock_trouble(lock, e.reason) }
}

// The lock isn't to blame for what would stop the book too, such as a folder that can't be written.
fn lock_trouble(lock: Path, error: FsError) -> Trouble {
  match error {
    :busy => :in_use
    :full | :read_only | :too_many => :disk(error)
    :invalid => :lock(error)  // Its name is too long, though the book's isn't.
    else => if io.exists(lock) { :lock(error) } else { :disk(error) }
  }
}

// Takes the lock, unless this game has it and it's still in its place.
fn take_lock(lock: Path) {
  file = io.open_to_write(lock, durable: false)
  stat = file.stat()
  if OwnLock.is_on(stat) { return }
  file.lock(wait: 0s)
  OwnLock.keep(file, stat)
}

fn BookFile.write(self, book: Book) {
  @hold()
  _ = open_casebook(@path)
  io.update(@path, wait: 0s, found => {
    // The lock doesn't stop someone from copying another book here, or removing the lock.
    if found is some(contents) and not contents.is_empty() {
      earlier = decode(contents) else fail Trouble.damaged
      if not book.has_all_of(earlier) { fail Trouble.other_work }
    }

    encode(book)
  })
}

pub BookFile is Shelf {
  fn save(self, book: Book) -> Shelf.save {
    @write(book) catch e {
      return :failed(match e {
        Trouble(trouble) => trouble
        NotACasebook(_) => :not_a_casebook
        io.Error(error) => :disk(error.reason)
      })
    }

    :saved
  }

  fn load(self) -> Shelf.load {
    :found(load(@path) catch _ { return :failed })
  }

  fn sync(self) -> Shelf.sync {
    io.sync(@path) catch _ { return :failed }
    io.sync_parent(file_details.resolve_link(@path)) catch _ { return :failed }
    :saved
  }
}
