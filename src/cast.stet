// A case's four writers, and the letters that they're known to have written.
import random { Rng }
import ./affairs { Affair, pick }
import ./document { Document }
import ./evidence { Samples, count_in_letters, uses_in_letters }
import ./habits { Form, Habit, Seat, Style, deal_styles, writer_count }
import ./patterns { letter_closings, letter_news, letter_openings }

pub const letters_each = 3
const news_per_letter = 4

// A writer's own striking habits each show at least this often in their letters.
const min_striking_uses = 2

const first_names: List<Text> = [
  "Ada", "Bram", "Cora", "Desmond", "Edith", "Felix", "Greta", "Hugo", "Imogen", "Jasper", "Kitty",
  "Lionel",
]

// No two have the same initial, so that a table's columns are easy to tell apart.
const surnames: List<Text> = [
  "Ashdown", "Corvin", "Ellery", "Hobday", "Ibbot", "Kettle", "Larkspur", "Marlow", "Okafor",
  "Quill", "Rudge", "Vane",
]

const addressees: List<Text> = [
  "Aunt Maud", "Cousin Wilf", "Mother", "Barnaby", "Tilly", "Uncle Ned", "Winifred",
]

const farewells: List<Text> = ["Yours ever", "In haste", "Affectionately", "Your own", "With love"]

pub data Writer { first_name: Text, surname: Text, role: Text, style: Style }

pub fn Writer.name(self) -> Text { "{@first_name} {@surname}" }

pub data Cast { writers: [Writer; writer_count], samples: Samples }

pub spec fn Cast.keeps_striking_habits(self) -> Bool {
  every seat: Seat {
    every letter in @samples[seat] { @writers[seat].style.is_kept(:striking, letter) }
  }
}

pub fn Cast.invent(affair: Affair, edit rng: Rng) -> Cast {
  claim result.keeps_striking_habits()

  styles = deal_styles(edit rng)
  given = rng.sample(first_names, writer_count)
  family = rng.sample(surnames, writer_count).sorted()
  roles = rng.sample(affair.roles, writer_count)
  people = List.filled_by(writer_count, seat => Writer {
    first_name: given[seat],
    surname: family[seat],
    role: roles[seat],
    style: styles[seat],
  })

  writers = [people[0], people[1], people[2], people[3]]

  loop {
    cast = Cast { writers, samples: write_letters(writers, affair, edit rng) }
    if cast.shows_striking_habits() { return cast }
  }
}

// A small habit that a writer's letters lean against. `real` is the form that the writer prefers.
pub data Slip { habit: Habit, real: Form, real_uses: Size, other_uses: Size }

// How often a reader finds this form in the writer's letters.
spec fn Cast.uses(self, seat: Seat, habit: Habit, form: Form) -> Int {
  uses_in_letters(@samples[seat], habit.word(form))
}

spec fn Cast.leans_against(self, seat: Seat, habit: Habit) -> Bool {
  if @writers[seat].style.quirks.has(habit) {
    @uses(seat, habit, :usual) > @uses(seat, habit, :rival)
  } else {
    @uses(seat, habit, :rival) > @uses(seat, habit, :usual)
  }
}

pub fn Cast.slips(self, seat: Seat) -> List<Slip> {
  // Every count matches the letters.
  claim every slip in result {
    slip.real == @writers[seat].style.preference(slip.habit)
      and slip.real_uses == @uses(seat, slip.habit, slip.real)
      and slip.other_uses == @uses(seat, slip.habit, slip.real.other())
  }

  // Each small habit that they lean against is listed once, and no other is.
  claim every habit: Habit {
    result.count(slip => slip.habit == habit)
      == if habit.kind is :small and @leans_against(seat, habit) { 1 } else { 0 }
  }

  var slips = List<Slip>()
  for at, habit in Habit.all {
    invariant every other: Habit {
      slips.count(slip => slip.habit == other)
        == if Int(other) < at and other.kind is :small and @leans_against(seat, other) {
          1
        } else {
          0
        }
    }

    real = @writers[seat].style.preference(habit)
    real_uses = count_in_letters(@samples[seat], habit.word(real))
    other_uses = count_in_letters(@samples[seat], habit.word(real.other()))
    if habit.kind is :small and other_uses > real_uses {
      slips.push(Slip { habit, real, real_uses, other_uses })
    }
  }

  slips
}

// An imitator has to have had something to copy.
fn Cast.shows_striking_habits(self) -> Bool {
  for seat, writer in @writers {
    for habit in writer.style.quirks {
      if habit.kind is :striking
          and count_in_letters(@samples[seat], habit.rival) < min_striking_uses {
        return false
      }
    }
  }

  true
}

// Deals the patterns out like cards, so that no sentence is in two letters.
fn write_letters(writers: [Writer; writer_count], affair: Affair, edit rng: Rng) -> Samples {
  // Each letter is filed under the writer whose style it was written in.
  claim every seat: Seat {
    every letter in result[seat] {
      any Style.write(style, _, _) returned text {
        identical(text, letter) and identical(style, writers[seat].style)
      }
    }
  }

  claim every seat: Seat {
    every letter in result[seat] { writers[seat].style.is_kept(:striking, letter) }
  }

  total = writer_count * letters_each
  openings = rng.sample(letter_openings, total)
  news = rng.sample(letter_news, total * news_per_letter)
  closings = rng.sample(letter_closings, total)

  var samples: Samples = [List<Document>(); writer_count]
  for at in 0..total {
    var sentences: List<Str> = [openings[at]]
    sentences.extend(news[at * news_per_letter..(at + 1) * news_per_letter])
    sentences.push(closings[at])

    seat = at % writer_count
    greeting = "Dear {pick(addressees, edit rng)},"
    body = affair.paragraph(sentences, edit rng)
    farewell = "{pick(farewells, edit rng)}, {writers[seat].first_name}"
    samples[seat].push(writers[seat].style.write("{greeting}\n{body}\n{farewell}", edit rng))
  }

  samples
}
