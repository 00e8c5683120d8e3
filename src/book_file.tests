import system { FakeDisk }

with Fs, Disk, FileInfo, FileControl = FakeDisk.new()

pub fn try_decoded(contents: [u8]) -> Book? { decode(contents) }

pub fn decoded(contents: [u8]) -> Book { decode(contents) else panic("it isn't a casebook") }

fn sample() -> Book {
  var book = Book()
  book.add_row(12, "The Paste Tiara", :till)
  book.add_ruling(12, "The Paste Tiara", :name(2), :wrongly_accused, [:till, :upon], :imitating(2))
  book.add_row(Int.max_value(), "The Comet Medal", :thru)
  book
}

test "a book reads back as it was written" {
  Fs.files["book"] = encode(sample())
  expect load("book") == sample()
}

test "a missing or empty book is a new one" {
  Fs.files["empty"] = []
  expect load("empty") == Book() and load("missing") == Book() and load("no/folder") == Book()
}

test "another file isn't a casebook" {
  Fs.files["book"] = copy each("hello", "\n", "hello ".repeat(99)).bytes
  expect load("book") fails NotACasebook {}
}

fn expect_refusal(path: Path, has_first_line: Bool) {
  if has_first_line {
    expect load(path) fails Damaged {}
  } else {
    expect load(path) fails NotACasebook {}
  }
}

test "a book that's cut short or has a byte changed is damaged, if its first line is whole" {
  whole = encode(sample())
  for at in 0..whole.size {
    Fs.files["changed"] = whole[..at] + [whole[at] ^ 1] + whole[at + 1..]
    expect_refusal("changed", has_first_line: at >= first_line.size)
  }

  for size in 1..whole.size {
    Fs.files["cut"] = copy whole[..size]
    expect_refusal("cut", has_first_line: size >= first_line.size)
  }
}

test "a book is damaged if its checksum is right, but its body isn't a Book" (body: List<u8>) {
  if bytes.try_decode<Book>(body) is not none { return }
  Fs.files["book"] = concat([first_line, crc.crc32(0, body).be_bytes(), body])
  expect load("book") fails Damaged {}
}

test "a book that can't be read isn't taken for a new one" {
  Fs.files["folder/book"] = encode(sample())
  Fs.denied = ["folder/book"]
  expect load("folder/book") fails io.Error { reason: :denied, .. }
  expect load("folder") fails io.Error { .. }
}
