// Every letter and note has to be sound English, whichever form of each habit its writer uses.
import ./casefile { Case }
import ./document { Document }

fn documents(case: Case) -> List<Document> {
  case.cast.samples.flat_map(letters => letters) + case.notes.map(note => note.text)
}

test "nobody writes \"since of\" or \"only since\" in cases 1 to 200" {
  set_time_limit(120s)
  for number in 1..=200 {
    for document in documents(Case(number)) {
      expect not document.text().contains("since of")
      expect not document.text().contains("only since")
    }
  }
}
