import ./affairs { affairs }
import ./habits { Habit, Seat }

fn cast_for(seed: Int) -> Cast {
  var rng = random.new(seed)
  Cast.invent(affairs[seed % affairs.size], edit rng)
}

test "four different people each sign three letters" {
  cast = cast_for(each(0..12))
  expect Set.of(cast.writers.map(writer => writer.surname)).size == 4
  expect Set.of(cast.writers.map(writer => writer.first_name)).size == 4
  for seat, writer in cast.writers {
    expect cast.samples[seat].size == 3
    expect cast.samples[seat].all(letter => letter.text().ends_with(", {writer.first_name}"))
  }
}

test "a striking habit shows in its owner's letters, and in nobody else's" {
  cast = cast_for(each(0..12))
  for seat, writer in cast.writers {
    for habit in Habit.all.filter(habit => habit.kind is :striking) {
      uses = count_in_letters(cast.samples[seat], habit.rival)
      expect if writer.style.quirks.has(habit) { uses >= 2 } else { uses == 0 }
    }
  }
}

test "a writer's last letter keeps to their small habits as well as their first" {
  letter = each(0..letters_each)
  var kept = 0, slipped = 0
  for seed in 0..12 {
    cast = cast_for(seed)
    for seat, writer in cast.writers {
      for habit in Habit.all.filter(habit => habit.kind is :small) {
        form = writer.style.preference(habit)
        kept += cast.samples[seat][letter].count(habit.word(form))
        slipped += cast.samples[seat][letter].count(habit.word(form.other()))
      }
    }
  }

  expect 85 <= 100 * kept / (kept + slipped) <= 95
}
