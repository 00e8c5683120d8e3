import system { FakeDisk }

with Fs, Disk, FileInfo, FileControl = FakeDisk.new()

pub fn try_decoded(contents: [u8]) -> Book? {
  decode(contents) catch _ { none }
}

pub fn decoded(contents: [u8]) -> Book { try_decoded(contents) else panic("it isn't a casebook") }

fn sample() -> Book {
  var book = Book()
  book.add_row(12, "The Paste Tiara", :till)
  book.add_ruling(12, "The Paste Tiara", :name(2), :wrongly_accused, [:till, :upon], :imitating(2))
  book.add_row(Int.max_value(), "The Comet Medal", :thru)
  book
}

test "a book reads back as it was written" {
  Fs.files["book"] = encode(sample())
  expect read_book("book") == sample()
}

test "a missing or empty book is a new one" {
  Fs.files["empty"] = []
  expect read_book("empty") == Book()
    and read_book("missing") == Book()
    and read_book("no/folder") == Book()
}

test "another file isn't a casebook" {
  Fs.files["book"] = copy each("hello", "\n", "hello ".repeat(99)).bytes
  expect read_book("book") fails Trouble.not_a_casebook
}

fn expect_refusal(path: Path, has_first_line: Bool) {
  if has_first_line {
    expect read_book(path) fails Trouble.damaged
  } else {
    expect read_book(path) fails Trouble.not_a_casebook
  }
}

test "a book that's cut short or has a byte changed is damaged, if its first line is whole" {
  whole = encode(sample())
  for at in 0..whole.size {
    Fs.files["changed"] = whole[..at] + [whole[at] ^ 1] + whole[at + 1..]
    expect_refusal("changed", has_first_line: at >= first_line.size)
  }

  for size in 1..whole.size {
    Fs.files["cut"] = copy whole[..size]
    expect_refusal("cut", has_first_line: size >= first_line.size)
  }
}

test "a book is damaged if its checksum is right, but its body isn't a Book" (body: List<u8>) {
  if bytes.try_decode<Book>(body) is not none { return }
  Fs.files["book"] = concat([first_line, crc.crc32(0, body).be_bytes(), body])
  expect read_book("book") fails Trouble.damaged
}

test "a book that can't be read isn't taken for a new one" {
  Fs.files["folder/book"] = encode(sample())
  Fs.denied = ["folder/book"]
  expect read_book("folder/book") fails io.Error { reason: :denied, .. }
  expect read_book("folder") fails io.Error { .. }
}
