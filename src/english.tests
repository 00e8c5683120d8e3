// Every letter and note has to be sound English, whichever form of each habit its writer uses.
// A style swaps words without reading them, so these tests list the settings in which both forms
// are known to be sound, and refuse any other. Before you add to a list, read the sentence both
// ways.
import random
import ./affairs { affairs }
import ./casefile { Case, CaseNumber }
import ./document { Document }
import ./habits { Habit }
import ./shelf { FakeShelf, Shelf }
import ./testing/player { Player }
import ./testing/screens { prose }
import ./testing/texts { documents, pattern_groups, usual_form }

with Shelf = FakeShelf {}

const pronouns: [Str] = ["i", "we", "you", "she", "it", "they", "nobody", "something"]
const determiners: [Str] = ["a", "the", "this", "my", "his", "their", "most"]
const titles: [Str] = ["mr.", "miss", "lady", "nurse", "widow"]
const weekdays: [Str] = ["monday", "tuesday", "wednesday", "thursday", "friday", "saturday"]

// After these, "on" is a preposition, as in "sit on my hat" and unlike "put on my hat".
const takes_upon: [Str] = [
  "agree", "asleep", "insisted", "lay", "pacing", "paint", "pounds", "sit", "stood", "this",
  "thread", "was",
]

fn begins_subject(word: Str) -> Bool {
  pronouns.has(word) or determiners.has(word) or titles.has(word)
}

// `before` and `after` are the rest of the text, with each habit in its usual form.
fn suits_both_forms(habit: Habit, before: [Str], after: [Str]) -> Bool {
  previous = before.last() else ""
  next = after.first() else ""
  match habit {
    // "since" gives a reason only at the head of a whole clause that a pause sets off.
    :since => before is [.., "," | "—"] | [.., "," | "—", "perhaps"] and begins_subject(next)

    // "whilst" is only a conjunction, and "while" can be a noun too.
    :whilst => not determiners.has(previous) and (begins_subject(next) or next.ends_with("ing"))

    // "upon" is only a preposition, and "on" can be part of a verb too.
    :upon => weekdays.has(next)
      or after is ["the", "way", ..]
      or (takes_upon.has(previous) and determiners.has(next))

    // A colon stands for a semicolon only in front of a whole statement or command.
    :colon => begins_subject(next) or next is "after" | "ask" | "do" | "let"

    // These rivals go wherever the usual form does.
    :amongst | :towards | :though | :till | :maybe | :gray | :hyphen | :bare_title => true
    :ampersand | :shouting | :trailing_off | :thru | :nite | :verry | :shew | :beleive => true
  }
}

// Each use of a habit where one of its forms might not do, with the words on either side.
fn doubtful_uses(document: Document) -> List<Text> {
  words = document.tokens.map(token => usual_form(token))
  var doubtful = List<Text>()
  for at, word in words {
    habit = Habit.of_word(word) else continue
    (before, after) = (words[..at], words[at + 1..])
    if not suits_both_forms(habit, before, after) {
      doubtful.push("{before.last_items(2).join(" ")} [{word}] {after.first_items(2).join(" ")}")
    }
  }

  doubtful
}

test "a sentence that only one form suits is doubted" {
  sentence = each(
    "He left, because of the rain.",
    "He left not because it rained.",
    "He left, just because it rained.",
    "He has sulked since Monday.",
    "After a while the rain stopped.",
    "I shall while away the day.",
    "We must carry on.",
    "I put on my hat.",
    "It rained; and we left.",
  )
  expect doubtful_uses(Document.parse(sentence)).size == 1
}

fn every_pattern_filled(seed: Int) -> Document {
  var rng = random.new(seed)
  affair = affairs[seed % affairs.size]
  Document.parse(pattern_groups().map(group => affair.paragraph(group, edit rng)).join(" "))
}

test "every pattern suits both forms of each habit in it" {
  expect doubtful_uses(every_pattern_filled(each(0..20))) == []
}

// A rival can have a meaning that the usual form lacks, as in "the till" or "since we met".
test "the patterns are written in the usual forms" {
  for token in every_pattern_filled(each(0..20)).tokens { expect token.word == usual_form(token) }
}

test "every letter and note of any case suits both forms of each habit in it" (number: CaseNumber) {
  expect documents(Case(number)).flat_map(document => doubtful_uses(document)) == []
}

test "nobody writes \"since of\" or \"only since\" in cases 1 to 200" {
  set_time_limit(120s)
  for number in 1..=200 {
    for document in documents(Case(number)) {
      expect not document.text().contains("since of")
      expect not document.text().contains("only since")
    }
  }
}

// The text of one letter, on a screen that shows all three.
fn letter_on(screen: Str, number: Int) -> Text {
  (_, some(rest)) = prose(screen).cut_text("Letter {number} of 3") else panic("no letter {number}")
  rest.cut_text("Letter ").0
}

test "in case 2, Corvin's \"since\" gives a reason not to touch the cup" {
  var player = Player(2, (80, 60))
  letter = letter_on(player.press("2"), 3)
  expect not letter.contains("since of")
  expect letter.contains("Nobody may touch the silver cup till the regatta, since ")
}

test "in case 1, Larkspur's \"maybe since\" gives a reason to show the trowel by night" {
  var player = Player(1, (80, 60))
  letter = letter_on(player.press("4"), 2)
  expect not letter.contains("since of")
  expect letter.contains("They will show the golden trowel by night — maybe since ")
}

test "in case 5, no line of the line-up has \"since of\"" {
  var player = Player(5, (80, 100))
  screen = player.press("/since\r")
  expect screen.contains("Ashdown 2") and screen.contains("Marlow 3")
  expect not screen.contains("since of")
}
