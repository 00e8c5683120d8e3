fn set_text(text: Str, width: Size) -> List<Text> {
  set(Document.parse(text), width, _ => Style {}).map(line => line.map(part => part.text).join(""))
}

test "lines break between words, and where the writer broke them" {
  expect set_text("Dear Ned,\nIt rained all day.", 10) == ["Dear Ned,", "It rained", "all day."]
}

test "a mark goes to the next line with its word" {
  expect set_text("It rained!!", 11) == ["It rained!!"]
  expect set_text("It rained!!", 10) == ["It", "rained!!"]
}

test "no word is lost at any width" {
  text = "Mr. Pike came to-day — alone; we ate & slept."
  width = each(6..50)
  expect set_text(text, width).join(" ") == text
  expect set_text(text, width).all(line => line.char_count() <= width)
}
