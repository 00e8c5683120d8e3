// The player's work on every case. It's only ever added to.
import bytes { Bytes }
import ./casefile { CaseNumber, Guise, note_count }
import ./habits { Habit }
import ./hearing { Outcome, Verdict }

// A note that has had its verdict, with the habits that were on its sheet by then. The other fields
// repeat what its tally shows, because composing 1,000 cases to find them out again would take two
// seconds. `guise` is none in a book from before it was kept.
pub data Ruling {
  verdict: Verdict,
  sheet: List<Habit>,
  outcome: Outcome,
  small_habits: List<Habit>,
  guise: Guise? = none,
}

// It's what `Book.add_guises` makes of a ruling from an older book.
fn Ruling.is_upgrade_of(self, older: Ruling) -> Bool { Ruling { ..self, guise: none } == older }

// One case. `open_sheet` belongs to its first note without a verdict, and `last_change` is what the
// book's `change_count` came to when this case last changed.
pub data Entry {
  title: Text,
  rulings: List<Ruling> = [],
  open_sheet: List<Habit> = [],
  last_change: Size = 0,
} where rulings.size <= note_count

pub type Book { pub readonly entries: Map<CaseNumber, Entry>, change_count: Size }

pub Book is Bytes { is_saved = true }

// Every ruling that had been made still stands, with its sheet.
pub spec fn Book.continues(self, earlier: Book) -> Bool {
  every number, entry in earlier.entries {
    @entries.get(number) is some(now)
      and now.rulings.size >= entry.rulings.size
      and now.rulings[..entry.rulings.size] == entry.rulings
  }
}

pub spec fn Entry.differs_only_in_guises(self, earlier: Entry) -> Bool {
  Entry { ..self, rulings: earlier.rulings } == earlier
    and @rulings.size == earlier.rulings.size
    and every at, ruling in earlier.rulings {
      Ruling { ..@rulings[at], guise: ruling.guise } == ruling
    }
}

pub spec fn Book.differs_only_in_guises(self, earlier: Book) -> Bool {
  @change_count == earlier.change_count
    and @entries.keys() == earlier.entries.keys()
    and every number, entry in earlier.entries {
      @entries.get(number) is some(now) and now.differs_only_in_guises(entry)
    }
}

pub spec fn Book.has_verdicts(self, number: CaseNumber, verdicts: [Verdict]) -> Bool {
  entry = @entries.get(number) else return verdicts.size == 0
  entry.rulings.size == verdicts.size
    and every at, ruling in entry.rulings { ruling.verdict == verdicts[at] }
}

pub fn Book.new() -> Book { Book { entries: Map(), change_count: 0 } }

pub fn Book.rulings(self, number: CaseNumber) -> List<Ruling> {
  if @entries.get(number) is some(entry) { entry.rulings } else { [] }
}

pub fn Book.verdicts(self, number: CaseNumber) -> List<Verdict> {
  @rulings(number).map(ruling => ruling.verdict)
}

// The sheet of a note that the player has reached.
pub fn Book.sheet(self, number: CaseNumber, at: Size) -> List<Habit> {
  entry = @entries.get(number) else return []
  if entry.rulings.get(at) is some(ruling) { ruling.sheet } else { entry.open_sheet }
}

// Whether this book may be saved over `on_disk`. That destroys the file's rulings, so each has to
// be here exactly as it is, down to the order of its rows. It may only have gained its guise.
pub fn Book.may_overwrite(self, on_disk: Book) -> Bool {
  @covers(on_disk, (own, saved) => own == saved or own.is_upgrade_of(saved))
}

// Whether the game may quit without saving this book, because `on_disk` has the player's work. That
// asks less of a ruling: the same verdict, and at least the same rows, in any order. So a file can
// let the game quit, and yet be one that a save mustn't replace.
pub fn Book.may_quit_with(self, on_disk: Book) -> Bool {
  on_disk.covers(self, (saved, own) => {
    saved.verdict == own.verdict and own.sheet.all(habit => saved.sheet.has(habit))
  })
}

// Whether this has the rows of each open sheet in `other`, and for each of its rulings one on the
// same note that `stands_for` it.
fn Book.covers(self, other: Book, stands_for: fn(Ruling, Ruling) -> Bool) -> Bool {
  other.entries.all((number, entry) => {
    rulings = @rulings(number)
    for at, ruling in entry.rulings {
      if not (rulings.get(at) is some(own) and stands_for(own, ruling)) { return false }
    }

    entry.open_sheet.all(habit => @sheet(number, entry.rulings.size).has(habit))
  })
}

// Adds a row to the sheet of the case's first note without a verdict.
pub fn Book.add_row(edit self, number: CaseNumber, title: Str, habit: Habit) {
  @change_count += 1
  edit entry = @entries.get_or_insert(number, Entry { title })
  entry.open_sheet.push(habit)
  entry.last_change = @change_count
}

// Records the verdict on that note, and closes its sheet.
pub fn Book.add_ruling(
  edit self,
  number: CaseNumber,
  title: Str,
  verdict: Verdict,
  outcome: Outcome,
  take small_habits: List<Habit>,
  guise: Guise,
) {
  require @rulings(number).size < note_count

  @change_count += 1
  edit entry = @entries.get_or_insert(number, Entry { title })
  sheet = replace(edit entry.open_sheet, [])
  entry.rulings.push(Ruling { verdict, sheet, outcome, small_habits, guise })
  entry.last_change = @change_count
}

pub fn Book.lacks_guises(self, number: CaseNumber) -> Bool {
  @rulings(number).any(ruling => ruling.guise is none)
}

// Takes a guise for each ruling. This isn't a change, so the case keeps its place in the list.
pub fn Book.add_guises(edit self, number: CaseNumber, guises: [Guise]) {
  claim @differs_only_in_guises(old self)
  claim every at, ruling in @rulings(number) { ruling.guise == guises[at] }
  claim every other: CaseNumber {
    other == number or @rulings(other) == (old self).rulings(other)
  }

  for at, edit ruling in @entries[number].rulings { ruling.guise = guises[at] }
}

// The numbers of the cases, the last changed first.
pub fn Book.numbers(self) -> List<CaseNumber> {
  @entries.keys().sorted_by(number => -@entries[number].last_change)
}

pub fn Book.last_unfinished(self) -> CaseNumber? {
  @numbers().first_where(number => @rulings(number).size < note_count)
}

pub fn Book.random_number(self) -> CaseNumber {
  claim not @entries.has(result)

  casefile.random_number(@entries.keys())
}
