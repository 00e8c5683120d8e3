fn spellings(text: Str) -> List<Text> { Document.parse(text).tokens.map(token => token.text) }

test "words and marks are separate tokens" {
  expect spellings("Come to-day; I can't wait!!")
    == ["Come", "to-day", ";", "I", "can't", "wait", "!!"]
  expect spellings("tea & cake — or ... not.") == ["tea", "&", "cake", "—", "or", "...", "not", "."]
  expect spellings("").is_empty() and spellings("well- ") == ["well", "-"]
}

test "the stop after Mr is part of the word" {
  expect spellings("Mr. Pike met Mr Dray.") == ["Mr.", "Pike", "met", "Mr", "Dray", "."]
}

test "a count ignores capitals, and takes only whole words" {
  document = Document.parse("On Monday, upon the pond, on ice! Once!!")
  expect document.count("on") == 2 and document.count("upon") == 1
  expect document.count("!") == 1 and document.count("!!") == 1
}

test "spaces and line breaks are kept" {
  letter = "Dear Aunt,\nIt rained; we stayed in.\nAda"
  expect Document.parse(letter).text() == letter
}

test "no character is lost" (text: Text) {
  kept = Document.parse(text).text()
  expect kept.char_list().filter(c => not c.is_space())
    == text.char_list().filter(c => not c.is_space())
}
