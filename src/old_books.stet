// Upgrades a book from before "Fooled by", whose rulings have no guises.
import parallel
import ./book { Book }
import ./casefile { Case, CaseNumber, Guise }
import ./hearing { Hearing, Verdict }

// Finds the guises that an older book lacks. That composes each such case, which is too slow to
// follow a key, so it's done before the game starts.
pub fn bring_up_to_date(edit book: Book) {
  // No case, verdict or sheet is lost or changed, and nor is their order.
  claim book.differs_only_in_guises(old book)

  // Every verdict then has a guise, which is its own note's unless the book had it already.
  claim every number: CaseNumber { not book.lacks_guises(number) }
  claim every number: CaseNumber {
    if (old book).lacks_guises(number) {
      every at, ruling in book.rulings(number) { ruling.guise == Case(number).notes[at].guise() }
    } else {
      book.rulings(number) == (old book).rulings(number)
    }
  }

  numbers = book.entries.keys().filter(number => book.lacks_guises(number))
  guises = parallel.map(numbers, number => judged_guises(number, book.verdicts(number)))
  for at, number in numbers {
    invariant book.differs_only_in_guises(old book)
    invariant every other: CaseNumber { not book.lacks_guises(other) or numbers[at..].has(other) }
    invariant every other: CaseNumber {
      numbers.has(other) or book.rulings(other) == (old book).rulings(other)
    }

    invariant every done in numbers[..at] {
      every note, ruling in book.rulings(done) { ruling.guise == Case(done).notes[note].guise() }
    }

    book.add_guises(number, guises[at])
  }
}

fn judged_guises(number: CaseNumber, verdicts: [Verdict]) -> List<Guise> {
  claim result.size == verdicts.size
  claim every at, guise in result { guise == Case(number).notes[at].guise() }

  hearing = Hearing(Case(number), verdicts)
  hearing.judged_notes().map(note => note.guise())
}
