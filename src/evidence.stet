// What the visible text says about who wrote a note. This module is given only documents, so its
// findings can't depend on anything that the player can't see.
import ./document { Document, visible_uses }
import ./habits { Form, Habit, Seat, writer_count }

// The lead, in points, that it takes to name an author.
pub const margin = 2

// Each writer's known letters.
pub type Samples = [List<Document>; writer_count]

// How often each form of a habit is used.
pub data Counts { usual: Size, rival: Size }

pub fn Counts.uses(self, form: Form) -> Size {
  if form is :usual { @usual } else { @rival }
}

pub fn Counts.favourite(self) -> Form? {
  if @usual > @rival { :usual } else if @rival > @usual { :rival } else { none }
}

pub spec fn uses_in_letters(letters: [Document], word: Str) -> Int {
  letters.sum(letter => visible_uses(letter, word))
}

pub fn count_in_letters(letters: [Document], word: Str) -> Size {
  claim result == uses_in_letters(letters, word)

  letters.sum(letter => letter.count(word))
}

fn count_forms(habit: Habit, letters: [Document]) -> Counts {
  Counts {
    usual: count_in_letters(letters, habit.usual),
    rival: count_in_letters(letters, habit.rival),
  }
}

// One habit's counts, in a note and in each writer's letters.
pub data Clue { habit: Habit, in_note: Counts, in_letters: [Counts; writer_count] }

pub spec fn matches_text(clue: Clue, note: Document, samples: Samples) -> Bool {
  clue.in_note.usual == visible_uses(note, clue.habit.usual)
    and clue.in_note.rival == visible_uses(note, clue.habit.rival)
    and every seat in 0..writer_count {
      clue.in_letters[seat].usual == uses_in_letters(samples[seat], clue.habit.usual)
        and clue.in_letters[seat].rival == uses_in_letters(samples[seat], clue.habit.rival)
    }
}

pub fn examine(habit: Habit, note: Document, samples: Samples) -> Clue {
  claim result.habit == habit and matches_text(result, note, samples)

  Clue {
    habit,
    in_note: Counts { usual: note.count(habit.usual), rival: note.count(habit.rival) },
    in_letters: [
      count_forms(habit, samples[0]),
      count_forms(habit, samples[1]),
      count_forms(habit, samples[2]),
      count_forms(habit, samples[3]),
    ],
  }
}

spec fn lean_the_same_way(a: Counts, b: Counts) -> Bool {
  (a.usual > a.rival and b.usual > b.rival) or (a.usual < a.rival and b.usual < b.rival)
}

// Whether this writer's letters favour the form that the note favours. A tie favours neither.
pub fn Clue.fits(self, seat: Seat) -> Bool {
  claim result == lean_the_same_way(@in_note, @in_letters[seat])

  @in_note.favourite() is some(form) and @in_letters[seat].favourite() == form
}

// Every small habit can score. A striking one stands out only if the note has its odd form.
pub fn Clue.matters(self) -> Bool { @habit.kind is :small or @in_note.rival > 0 }

pub data Evidence { clues: List<Clue> }

pub spec fn shows(note: Document, habit: Habit) -> Bool {
  visible_uses(note, habit.usual) > 0 or visible_uses(note, habit.rival) > 0
}

// Every count is right, and each habit that the note uses is listed exactly once.
pub spec fn describes(evidence: Evidence, note: Document, samples: Samples) -> Bool {
  (every clue in evidence.clues { matches_text(clue, note, samples) }) and every habit: Habit {
    evidence.clues.count(clue => clue.habit == habit) == if shows(note, habit) { 1 } else { 0 }
  }
}

// Gathers a clue for each habit that the note uses.
pub fn weigh(note: Document, samples: Samples) -> Evidence {
  claim describes(result, note, samples)

  var clues = List<Clue>()
  for at, habit in Habit.all {
    invariant every other: Habit {
      clues.count(clue => clue.habit == other)
        == if Int(other) < at and shows(note, other) { 1 } else { 0 }
    }

    if note.count(habit.usual) > 0 or note.count(habit.rival) > 0 {
      clues.push(examine(habit, note, samples))
    }
  }

  Evidence { clues }
}

pub fn Evidence.small_habits(self) -> List<Habit> {
  claim every habit: Habit {
    result.has(habit) == (habit.kind is :small and @clues.count(clue => clue.habit == habit) > 0)
  }

  @clues.map(clue => clue.habit).filter(habit => habit.kind is :small)
}

spec fn stated_points(evidence: Evidence, seat: Seat) -> Int {
  evidence.clues.count(
    clue => clue.habit.kind is :small and lean_the_same_way(clue.in_note, clue.in_letters[seat])
  )
}

// A striking habit scores nothing, because anyone could have copied it.
pub fn Evidence.points(self, seat: Seat) -> Size {
  claim result == stated_points(self, seat)

  @clues.count(clue => clue.habit.kind is :small and clue.fits(seat))
}

// How far this writer is ahead of the best of the others. It's negative if they're behind.
pub fn Evidence.lead(self, seat: Seat) -> Int {
  var best_other = 0
  for other in 0..writer_count {
    if other != seat { best_other = max(best_other, @points(other)) }
  }

  @points(seat) - best_other
}

pub spec fn stands_out(evidence: Evidence, seat: Seat) -> Bool {
  every other in 0..writer_count {
    other == seat or stated_points(evidence, seat) >= stated_points(evidence, other) + 2
  }
}

// Returns the writer whom the evidence names, or none if it's too thin.
pub fn Evidence.finding(self) -> Seat? {
  claim every seat: Seat { (result == seat) == stands_out(self, seat) }

  for seat in 0..writer_count {
    if @lead(seat) >= margin { return seat }
  }

  none
}
