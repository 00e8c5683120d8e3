// Adds up the book. Only notes with verdicts count, so no figure gives an answer away.
import ./book { Book, Entry }
import ./habits { Habit }
import ./hearing { Outcome }

const listed_misses = 3

pub fn credit(entry: Entry) -> Int { entry.rulings.sum(ruling => ruling.outcome.credit) }

// Of this many `imitations`, the player put `fooled` down to the writer who was being imitated.
pub data Fooling { fooled: Int, imitations: Int }

pub fn fooling(entry: Entry) -> Fooling {
  claim result.imitations == entry.rulings.count(ruling => ruling.guise is some(:imitating(_)))
  claim result.fooled == entry.rulings.count(
    ruling => ruling.verdict is :name(named) and ruling.guise == :imitating(named)
  )

  // It never counts a note that has no verdict, which would give its answer away.
  claim 0 <= result.fooled <= result.imitations <= entry.rulings.size

  var fooled = 0, imitations = 0
  for ruling in entry.rulings {
    guise = ruling.guise else panic("the book wasn't brought up to date")
    if guise is :imitating(model) {
      imitations += 1
      if ruling.verdict == :name(model) { fooled += 1 }
    }
  }

  Fooling { fooled, imitations }
}

pub fn verdict_count(book: Book, outcome: Outcome) -> Int {
  var count = 0
  for _, entry in book.entries {
    count += entry.rulings.count(ruling => ruling.outcome == outcome)
  }

  count
}

// `met` is how many tallies list a small habit, and `missed` how many of those star it.
pub data Miss { habit: Habit, missed: Int, met: Int }

fn count_misses(book: Book, habit: Habit) -> Miss {
  var missed = 0, met = 0
  for _, entry in book.entries {
    met += entry.rulings.count(ruling => ruling.small_habits.has(habit))
    missed += entry.rulings.count(
      ruling => ruling.small_habits.has(habit) and not ruling.sheet.has(habit)
    )
  }

  Miss { habit, missed, met }
}

// The sort is stable, so ties stay in the order that the summary has.
pub fn most_missed(book: Book) -> List<Miss> {
  // A habit is left out only if it was never missed, or three were missed at least as often.
  claim result.size <= 3
  claim every miss in result { miss.missed > 0 and miss == count_misses(book, miss.habit) }
  claim every habit: Habit {
    own = count_misses(book, habit)
    result.has(own)
      or own.missed <= 0
      or (result.size == 3 and every miss in result { miss.missed >= own.missed })
  }

  misses = Habit.all.map(habit => count_misses(book, habit)).filter(miss => miss.missed > 0)
  var ranked = misses.sorted_by(miss => -miss.missed)
  ranked.truncate(listed_misses)
  ranked
}
