// These tests trace a case's sentences back to their patterns, from the finished text alone.
import ./affairs { Affair, fillers }
import ./casefile { Case, CaseNumber }
import ./document { Document }
import ./testing/texts { documents, pattern_groups, usual_form }

fn all_patterns() -> List<Str> { pattern_groups().flat_map(group => group) }

fn in_usual_forms(text: Str) -> Text {
  Document.parse(text).tokens.map(token => usual_form(token)).join(" ")
}

// Undoes the writer's habits, and puts "_" for each blank and for anything that could fill one.
fn outlines(texts: [Str], affair: Affair) -> List<Text> {
  blanks = ["prize", "event", "animal", "place", "thing", "man", "lady", "day"]
  var words = blanks.map(blank => "< {blank} >")
  words += fillers(affair).map(filler => in_usual_forms(filler))
  texts.map(text => {
    var outline = in_usual_forms(text)
    for word in words { outline = outline.replace(word, "_") }
    outline
  })
}

test "no two patterns are alike" {
  affair = Case(1).affair
  expect Set.of(outlines(all_patterns(), affair)).size == all_patterns().size
}

test "no pattern is used twice in a case" (number: CaseNumber) {
  set_time_limit(120s)
  case = Case(number)
  whole_text = documents(case).map(document => document.text()).join("\n")
  text = outlines([whole_text], case.affair)[0]
  patterns = outlines(all_patterns(), case.affair)
  expect patterns.filter(pattern => text.count(pattern) > 1) == []

  // Every sentence was traced: six in each of 12 letters, and four in each of 8 notes.
  expect patterns.count(pattern => text.contains(pattern)) == 12 * 6 + 8 * 4
}

// Counts are made on the tokens that a style wrote, and the player sees them joined up as text.
test "a letter or a note reads as the same words and marks that are counted" (number: CaseNumber) {
  for document in documents(Case(number)) { expect Document.parse(document.text()) == document }
}
