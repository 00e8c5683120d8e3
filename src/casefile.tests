import ./habits { Form }

// The same letters and notes with other secrets behind them. The writers pass their habits along,
// and from position `first` on, every note is by `author`, imitating `model`.
pub fn with_other_secrets(case: Case, first: Size, author: Seat, model: Seat?) -> Case {
  var cast = case.cast, notes = case.notes
  for seat, writer in case.cast.writers {
    cast.writers[(seat + 1) % writer_count].style = writer.style
  }

  for edit note in notes[first..] { (note.author, note.model) = (author, model) }

  Case { ..case, cast, notes }
}

// The same notes, with letters in which each writer uses each small habit once, in the form that
// `leaning` gives. Each of those has a line to itself, so that it can't move any other text. The
// notes before position `first` keep their old evidence, and so their tallies and credit.
pub fn with_leanings(case: Case, first: Size, leaning: fn(Seat, Habit) -> Form) -> Case {
  var cast = case.cast, notes = case.notes
  for seat, edit letters in cast.samples {
    for edit letter in letters {
      letter.tokens.retain(token => Habit.of_word(token.word)?.kind != :small)
    }

    small = Habit.all.filter(habit => habit.kind is :small)
    forms = small.map(habit => habit.spelling(leaning(seat, habit)))
    letters.insert(0, Document.parse(forms.join("\n")))
  }

  for edit note in notes[first..] { note.evidence = weigh(note.text, cast.samples) }

  Case { ..case, cast, notes }
}

test "a number always gives the same case, and the next gives another" {
  expect Case(7) == Case(7) and Case(7).notes != Case(8).notes
  expect Case(Int.max_value()).notes.size == 8
}

test "every queue has a plain note, two imitations and a thin note" {
  notes = Case(each(1..=30)).notes
  expect notes.any(note => note.model is none and note.evidence.finding() == note.author)
  expect notes.count(note => note.model is not none and note.evidence.finding() == note.author) >= 2
  expect notes.any(note => note.evidence.finding() is none)
}

test "a note has the striking habits of the writer that it's meant to look like, and no others" {
  case = Case(each(1..=30))
  for note in case.notes {
    expect note.model != note.author
    apparent = case.cast.writers[note.model else note.author].style
    striking = Habit.all.filter(habit => habit.kind is :striking)
    expect striking.any(habit => note.text.count(habit.rival) > 0)
    expect striking.all(
      habit => note.text.count(habit.word(apparent.preference(habit).other())) == 0
    )
  }
}

test "an imitation keeps its author's small habits where the model's are different" {
  var kept = 0, copied = 0
  for number in 1..=30 {
    case = Case(number)
    for note in case.notes {
      model = case.cast.writers[note.model else continue].style
      for habit in Habit.all.filter(habit => habit.kind is :small) {
        form = case.cast.writers[note.author].style.preference(habit)
        if form == model.preference(habit) { continue }
        kept += note.text.count(habit.word(form))
        copied += note.text.count(habit.word(form.other()))
      }
    }
  }

  expect 100 * kept / (kept + copied) >= 85
}

test "each seat writes its share of the notes" {
  seat = each(0..writer_count)
  var written = 0
  for number in 1..=30 {
    written += Case(number).notes.count(note => note.author == seat)
  }

  expect 40 <= written <= 80
}
