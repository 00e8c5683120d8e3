// Other modules' tests may look at what their code can't.
pub fn whole_case(hearing: Hearing) -> read Case { hearing.case }

fn play(number: CaseNumber, decide: fn(Note) -> Verdict) -> Hearing {
  var hearing = Hearing(Case(number))
  loop {
    hearing.give(decide(hearing.case.notes[hearing.at]))
    if hearing.is_over() { return hearing }
    hearing.call_next_note()
  }
}

fn thin_count(hearing: Hearing) -> Int {
  hearing.case.notes.count(note => note.evidence.finding() is none)
}

test "following the evidence earns 80" {
  hearing = play(each(1..=10), note => if note.evidence.finding() is some(seat) {
    :name(seat)
  } else {
    :too_thin
  })

  expect hearing.credit() == 80
}

test "declining earns 10 on a thin note, and 3 on a clear one" {
  hearing = play(each(1..=10), _ => :too_thin)
  expect hearing.credit() == 10 * thin_count(hearing) + 3 * (8 - thin_count(hearing))
}

test "naming the author of a thin note is only a lucky guess" {
  hearing = play(each(1..=10), note => :name(note.author))
  expect hearing.outcomes().count(outcome => outcome is :lucky_guess) == thin_count(hearing)
  expect hearing.credit() == 3 * thin_count(hearing) + 10 * (8 - thin_count(hearing))
}

test "naming someone else earns nothing" {
  expect play(each(1..=10), note => :name(note.model else (note.author + 1) % 4)).credit() == 0
}
