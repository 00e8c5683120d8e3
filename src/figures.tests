// Plays some cases, reopens every tally from what was saved, and adds them up from the screen
// alone.
import ./casefile { CaseNumber }
import ./hearing { Verdict }
import ./shelf { FakeShelf, Shelf }
import ./testing/keys { verdict_keys }
import ./testing/player { Player }
import ./testing/screens { casebook_lines, labels, prose }

with Shelf = FakeShelf {}

// In the order of the summary.
const pairs: [(Str, Str)] = [
  ("while", "whilst"),
  ("among", "amongst"),
  ("toward", "towards"),
  ("on", "upon"),
  ("although", "though"),
  ("until", "till"),
  ("perhaps", "maybe"),
  ("because", "since"),
  ("grey", "gray"),
  ("today", "to-day"),
  ("Mr.", "Mr"),
  (";", ":"),
]

// Each bit of `looked_up` stands for one of `pairs`.
type Turn { looked_up: u16, verdict: Verdict? }
type Turns = List<Turn> where it.size <= 10
type Sittings = List<(CaseNumber, Turns)> where it.size <= 3

fn keys_for(turn: Turn) -> Text {
  var keys = ""
  for at, (word, _) in pairs {
    if ((turn.looked_up >> at) & 1) == 1 { keys.add("/{word}\r") }
  }

  if turn.verdict is some(verdict) { keys.add(verdict_keys(verdict)) }
  keys + "wn"
}

fn tallies_of(number: CaseNumber) -> List<Text> {
  var player = Player(number, (72, 40), Shelf.book), tallies = List<Text>()
  for _ in 0..8 {
    screen = player.press("p")
    if screen.contains("  Points ") { tallies.push_unique(screen) }
  }

  tallies
}

fn verdict_lines(tallies: [Text]) -> List<Text> {
  [named, declined, lucky, cautious, wrong] = [
    "Well named", "Rightly declined", "A lucky guess", "Too cautious", "Wrongly accused",
  ].map(title => tallies.count(tally => tally.contains("{title}, +"))) else panic("not five")
  guesses = if lucky == 1 { "guess" } else { "guesses" }
  [
    "{named} well named, {declined} rightly declined",
    "{lucky} lucky {guesses}, {cautious} too cautious, {wrong} wrongly accused",
  ]
}

fn habit_lines(tallies: [Text]) -> List<Text> {
  rows = tallies.flat_map(tally => labels(tally))
  var lines = List<Text>()
  for stars in reverse 1..tallies.size + 1 {
    for (a, b) in pairs {
      own = rows.filter(row => row.starts_with("{a} vs ") or row.starts_with("{b} vs "))
      if own.count(row => row.ends_with("*")) == stars and lines.size < 3 {
        lines.push("{a} vs {b}: missed {stars} of {own.size}")
      }
    }
  }

  lines
}

// A tally says "A B wrote it, imitating C D; you named D." if the player was fooled.
fn fooled_figure(tallies: [Text]) -> Text {
  var fooled = 0, imitations = 0
  for tally in tallies {
    text = prose(tally)
    (_, some(rest)) = text.cut_text(" wrote it, imitating ") else continue
    imitations += 1
    [_, model, "you", "named", named] = rest.cut('.').0.words().list() else continue
    if model == "{named};" { fooled += 1 }
  }

  "Fooled by {fooled} of {imitations}"
}

test "every figure in the casebook matches the tallies that can be reopened" (sittings: Sittings) {
  set_time_limit(120s)
  var changed = List<CaseNumber>()
  for (number, turns) in sittings {
    saves = Shelf.save.calls.size
    var player = Player(number, (72, 18), Shelf.book)
    _ = player.press(turns.map(turn => keys_for(turn)).join(""))
    if Shelf.save.calls.size > saves {
      changed.retain(other => other != number)
      changed.insert(0, number)
    }
  }

  // The rest of a row and its margins take 48 of the 72 columns.
  title_room = 72 - 48 - "{changed.max() else 1}".size
  var tallies = List<Text>(), rows = List<Text>()
  for number in changed {
    own = tallies_of(number)
    credit = own.sum(tally => 10 * tally.count(", +10.") + 3 * tally.count(", +3."))
    var player = Player(number, (72, 18), Shelf.book)
    title = prose(player.press("").cut_text("  case ").0.trim().first_bytes(title_room))
    rows.push("Case {number} {title} {own.size} of 8 Credit {credit} {fooled_figure(own)}")
    tallies += own
  }

  var reader = Player(1, (72, 18), Shelf.book)
  page = casebook_lines(reader.press("b")).filter(line => line != "Habits to look out for")
  expect page[1..] == verdict_lines(tallies) + habit_lines(tallies) + ["New case"] + rows
}

test "a habit that was never missed isn't listed, and nor is a striking one" {
  var player = Player(12)
  page = casebook_lines(player.press(keys_for(Turn { looked_up: 0xffe, verdict: :too_thin }) + "b"))
  expect page.filter(line => line.contains(" vs ")) == ["while vs whilst: missed 1 of 1"]
}
