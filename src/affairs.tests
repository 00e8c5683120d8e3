import ./document { Document }
import ./habits { Habit }
import ./testing/texts { letter_groups, note_groups }

// Everything that can go in one of this affair's blanks.
pub fn fillers(affair: Affair) -> List<Text> {
  affair.places + affair.things + men + ladies + days + [affair.prize, affair.event, affair.animal]
}

fn composed(affair: Affair, patterns: [Str]) -> Text {
  var rng = random.new(1)
  affair.paragraph(patterns, edit rng)
}

fn all_letter_text(affair: Affair) -> Text {
  letter_groups().map(group => composed(affair, group)).join(" ")
}

fn all_note_text(affair: Affair) -> Text {
  note_groups().map(group => composed(affair, group)).join(" ")
}

test "blanks are filled from the affair" {
  expect composed(affairs[2], ["The <animal> ate the <prize>.", "No <event>!"])
    == "The goat ate the golden trowel. No flower fair!"
}

test "no blank is left in any pattern" {
  affair = affairs[each(0..affairs.size)]
  expect not (all_letter_text(affair) + all_note_text(affair)).contains("<")
}

test "every habit has plenty of chances to show" {
  habit = each(Habit.all)
  expect Document.parse(all_letter_text(affairs[0])).count(habit.usual) >= 8
  expect Document.parse(all_note_text(affairs[0])).count(habit.usual) >= 5
}
