// A consultant who knows only the rules and what's on the screen. They copy out the letters, count
// by hand, check every figure that the game shows, and have to earn full credit. None of this uses
// the game's own way of splitting or counting words.
import extra/term_ui as ui
import ./app { App }
import ./view

const small_pairs: [(Str, Str)] = [
  ("while", "whilst"),
  ("among", "amongst"),
  ("toward", "towards"),
  ("on", "upon"),
  ("although", "though"),
  ("until", "till"),
  ("perhaps", "maybe"),
  ("because", "since"),
  ("grey", "gray"),
  ("today", "to-day"),
  ("mr.", "mr"),
  (";", ":"),
]

type Desk { app: App, session: ui.Session }

fn Desk.press(edit self, keys: Str) -> List<Text> {
  @session.send_keys(keys)
  frame = @session.render((edit provider) => with ui.View = edit provider { view.show(edit @app) })
  frame.text().lower_ascii().lines().map(line => Text(line.trim()))
}

fn count(text: Str, word: Str) -> Int {
  var spaced = text.replace("!!", " SHOUT ").replace("...", " DOTS ").replace("mr.", " TITLE ")
  for mark in [".", ",", ";", ":", "!", "?"] { spaced = spaced.replace(mark, " {mark} ") }
  spaced = spaced.replace("SHOUT", "!!").replace("DOTS", "...").replace("TITLE", "mr.")
  spaced.words().list().count(found => found == word)
}

fn read_note(screen: [Text]) -> Text {
  screen.filter(line => line.starts_with("│")).join(" ").replace("│", "")
}

// The letters run from the first ruled heading to the line of key hints.
fn read_letters(screen: [Text]) -> Text {
  start = screen.find_where(line => line.starts_with("── letter")) else panic("no letters")
  screen[start..screen.size - 1].filter(line => not line.starts_with("──")).join(" ").trim()
}

fn points(note: Str, letters: Str) -> Int {
  small_pairs.count(
    ((a, b)) => (count(note, a) - count(note, b)) * (count(letters, a) - count(letters, b)) > 0
  )
}

// `texts` is the note, and then each writer's letters. Returns the forms that the screen counted.
fn check_counts(screen: [Text], texts: [Text]) -> List<Text> {
  var counted = List<Text>()
  for line in screen {
    cells = line.replace("✓", "").replace("*", "").words().list()
    [a, "vs", b, ..] = cells else continue
    expect cells[3..].join(" ") == texts.map(text => "{count(text, a)}–{count(text, b)}").join(" ")
    counted += [a, b]
  }

  counted
}

test "reading the screen is enough for full credit, and every count on it is right" {
  var desk = Desk { app: App(each(1..=25)), session: ui.Session.new((each(72, 100), 70)) }
  letters = ["1", "2", "3", "4"].map(key => read_letters(desk.press(key)))
  for _ in 0..8 {
    expect ["1", "2", "3", "4"].map(key => read_letters(desk.press(key))) == letters
    note = read_note(desk.press(""))
    var texts: List<Text> = [note]
    texts += letters

    used = small_pairs.filter(((a, b)) => count(note, a) + count(note, b) > 0)
    for (word, _) in used {
      expect check_counts(desk.press("/{word}\r"), texts).has(word)
    }

    expect check_counts(desk.press("w"), texts).size == 2 * used.size

    scores = letters.map(text => points(note, text))
    ranked = scores.sorted()
    leader = scores.find(ranked[3]) else panic("nobody has the top score")
    tally = desk.press(if ranked[3] - ranked[2] >= 2 { "v{leader + 1}" } else { "vt" })

    counted = check_counts(tally, texts)
    expect used.all(((word, _)) => counted.has(word))
    rows = tally.map(line => line.words().list().join(" "))
    expect rows.has("points {scores.map(score => "{score}").join(" ")}")
    lead = ranked[3] - ranked[2]
    expect rows.join(" ").contains(match lead {
      0 => "are level"
      1 => "by only 1 "
      else => "by {lead} "
    })

    _ = desk.press("n")
  }

  expect desk.press("").any(line => line.starts_with("case closed: 80 of 80."))
}
