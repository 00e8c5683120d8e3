// Each writer has one letter.
fn weigh_text(note: Str, letters: [Str; writer_count]) -> Evidence {
  known = letters.map(letter => Document.parse(letter))
  weigh(Document.parse(note), [[known[0]], [known[1]], [known[2]], [known[3]]])
}

fn all_points(evidence: Evidence) -> [Int; writer_count] {
  [evidence.points(0), evidence.points(1), evidence.points(2), evidence.points(3)]
}

test "a clue counts both forms, across all of a writer's letters" {
  letters: List<Document> = [Document.parse("Whilst, while, whilst"), Document.parse("whilst")]
  clue = examine(:whilst, Document.parse("a while"), [letters, [], [], []])
  expect clue.in_note == Counts { usual: 1, rival: 0 }
  expect clue.in_letters[0] == Counts { usual: 1, rival: 3 }
  expect clue.in_letters[1] == Counts { usual: 0, rival: 0 }
}

test "a lead of two names a writer, and a lead of one doesn't" {
  letters = ["whilst upon till", "whilst on until", "while on until", "while upon until"]
  expect weigh_text("whilst upon till", letters).finding() == 0
  expect all_points(weigh_text("whilst upon", letters)) == [2, 1, 0, 1]
  expect weigh_text("whilst upon", letters).finding() is none
}

test "two writers who are far ahead together are too close to call" {
  letters = ["whilst upon till", "whilst upon till", "", ""]
  expect weigh_text("whilst upon till", letters).finding() is none
}

test "striking habits are listed, and score nothing" {
  evidence = weigh_text("thru the nite & day!!", ["thru nite &!!", "and", "night", "through"])
  expect evidence.clues.size == 4 and evidence.clues.all(clue => clue.fits(0))
  expect all_points(evidence) == [0, 0, 0, 0] and evidence.finding() is none
}

test "a habit scores once, however often it's used" {
  expect all_points(weigh_text("upon upon upon", ["upon upon", "", "", ""])) == [1, 0, 0, 0]
}

test "a tie or a silence scores nothing" {
  letters = ["on upon", "", "upon upon on", "on"]
  expect all_points(weigh_text("upon", letters)) == [0, 0, 1, 0]
  expect all_points(weigh_text("on upon", letters)) == [0, 0, 0, 0]
  expect weigh_text("", letters).finding() is none
}
