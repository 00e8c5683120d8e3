import ./shelf { FakeShelf, Shelf }
import ./testing/player { Player }
import ./testing/screens { prose }

with Shelf = FakeShelf {}

test "the title bar adds up the credit as it's earned" {
  var player = Player(12)
  expect prose(player.press("")).contains("case 12 Credit 0 ")
  for (keys, credit) in [("vty", 10), ("nvty", 20), ("nvty", 23), ("nvty", 33), ("n", 33)] {
    expect prose(player.press(keys)).contains("case 12 Credit {credit} ")
  }
}

// The words and marks that are underlined after these keys, in order, each with its colour.
fn underlined_after(edit player: Player, keys: Str) -> List<Text> {
  _ = player.press(keys)
  runs = player.styled_rows().flat_map(row => row).filter(part => part.style.underline)
  runs.map(part => "{part.text} {part.style.color}")
}

test "the sheet's habits are underlined in the text, and after the verdict all of the tally's" {
  var player = Player(12, (80, 50))
  expect underlined_after(edit player, "") == []
  expect underlined_after(edit player, "/till\r") == ["till yellow"]

  // The first is the note's, above Okafor's letters.
  expect underlined_after(edit player, "3").sorted()
    == ["till", "till", "until", "until", "until"].map(word => "{word} yellow")

  yellow = ["Perhaps", "on", "whilst", "till", "among", "among", ";", ";"]
  expect underlined_after(edit player, "vty").sorted()
    == (yellow.map(word => "{word} yellow") + ["shew red"]).sorted()
  note = player.styled_rows().filter(row => row.any(part => part.text.contains("│")))
  for word in ["believe", "night"] {
    expect note.any(row => row.any(part => part.text.contains(word) and part.style == Style {}))
  }

  expect underlined_after(edit player, "n") == []
}
