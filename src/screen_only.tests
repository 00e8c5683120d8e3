// A consultant who knows only the rules and what's on the screen. They copy out the letters, count
// by hand, check every figure that the game shows, and have to earn full credit. None of this uses
// the game's own way of splitting or counting words.
import ./casefile { CaseNumber }
import ./hearing { Verdict }
import ./shelf { FakeShelf, Shelf }
import ./testing/keys { decline_all, verdict_keys }
import ./testing/player { Player }

with Shelf = FakeShelf {}

const small_pairs: [(Str, Str)] = [
  ("while", "whilst"),
  ("among", "amongst"),
  ("toward", "towards"),
  ("on", "upon"),
  ("although", "though"),
  ("until", "till"),
  ("perhaps", "maybe"),
  ("because", "since"),
  ("grey", "gray"),
  ("today", "to-day"),
  ("mr.", "mr"),
  (";", ":"),
]

// The screen's lines after these keys, trimmed and in lower case.
fn Player.lines_after(edit self, keys: Str) -> List<Text> {
  @press(keys).lower_ascii().lines().map(line => Text(line.trim()))
}

fn count(text: Str, word: Str) -> Int {
  var spaced = text.replace("!!", " SHOUT ").replace("...", " DOTS ").replace("mr.", " TITLE ")
  for mark in [".", ",", ";", ":", "!", "?"] { spaced = spaced.replace(mark, " {mark} ") }
  spaced = spaced.replace("SHOUT", "!!").replace("DOTS", "...").replace("TITLE", "mr.")
  spaced.words().list().count(found => found == word)
}

fn read_note(screen: [Text]) -> Text {
  screen.filter(line => line.starts_with("│")).join(" ").replace("│", "")
}

// The letters run from the first ruled heading to the line of key hints.
fn read_letters(screen: [Text]) -> Text {
  start = screen.find_where(line => line.starts_with("── letter")) else panic("no letters")
  screen[start..screen.size - 1].filter(line => not line.starts_with("──")).join(" ").trim()
}

fn points(note: Str, letters: Str) -> Int {
  small_pairs.count(
    ((a, b)) => (count(note, a) - count(note, b)) * (count(letters, a) - count(letters, b)) > 0
  )
}

// `texts` is the note, and then each writer's letters. Returns the forms that the screen counted.
fn check_counts(screen: [Text], texts: [Text]) -> List<Text> {
  var counted = List<Text>()
  for line in screen {
    cells = line.replace("✓", "").replace("*", "").words().list()
    [a, "vs", b, ..] = cells else continue
    expect cells[3..].join(" ") == texts.map(text => "{count(text, a)}–{count(text, b)}").join(" ")
    counted += [a, b]
  }

  counted
}

test "reading the screen is enough for full credit, and every count on it is right" {
  var player = Player(each(1..=25), (each(72, 100), 70))
  letters = ["1", "2", "3", "4"].map(key => read_letters(player.lines_after(key)))
  for _ in 0..8 {
    expect ["1", "2", "3", "4"].map(key => read_letters(player.lines_after(key))) == letters
    note = read_note(player.lines_after(""))
    var texts: List<Text> = [note]
    texts += letters

    used = small_pairs.filter(((a, b)) => count(note, a) + count(note, b) > 0)
    for (word, _) in used {
      expect check_counts(player.lines_after("/{word}\r"), texts).has(word)
    }

    expect check_counts(player.lines_after("w"), texts).size == 2 * used.size

    scores = letters.map(text => points(note, text))
    ranked = scores.sorted()
    leader = scores.find(ranked[3]) else panic("nobody has the top score")
    verdict: Verdict = if ranked[3] - ranked[2] >= 2 { :name(leader) } else { :too_thin }
    tally = player.lines_after(verdict_keys(verdict))

    counted = check_counts(tally, texts)
    expect used.all(((word, _)) => counted.has(word))
    rows = tally.map(line => line.words().list().join(" "))
    expect rows.has("points {scores.map(score => "{score}").join(" ")}")
    lead = ranked[3] - ranked[2]
    expect rows.join(" ").contains(match lead {
      0 => "are level"
      1 => "by only 1 "
      else => "by {lead} "
    })

    _ = player.press("n")
  }

  expect player.lines_after("").any(line => line.starts_with("case closed: 80 of 80."))
}

// The form of each small habit that the text uses more often, or none for a tie.
fn leanings(text: Str) -> List<Text?> {
  small_pairs.map(((a, b)) => {
    lead = count(text, a) - count(text, b)
    if lead > 0 { Text(a) } else if lead < 0 { Text(b) } else { none }
  })
}

fn shared_forms(note: [Text?], letters: [Text?]) -> List<Str> {
  var shared = List<Str>()
  for at, leaning in note {
    if leaning is some(form) and letters[at] == form { shared.push(form) }
  }

  shared
}

fn quoted_except(forms: [Str], others: [Str]) -> Text {
  forms.filter(form => not others.has(form)).map(form => "\"{form}\"").join(", ")
}

// Each way to say who is ahead, since a leader could be compared with any of the runners-up.
// `scoring` has the note's forms that score for each writer.
fn true_standings(names: [Str], scoring: [List<Str>]) -> List<Text> {
  ranked = scoring.map(forms => forms.size).sorted()
  lead = ranked[3] - ranked[2]
  var level = List<Str>()
  for seat, forms in scoring {
    if forms.size == ranked[3] { level.push(names[seat]) }
  }

  match level {
    [a, b] => return ["{a} and {b} are level, and the margin is 2."]
    [a, b, c] => return ["{a}, {b} and {c} are level, and the margin is 2."]
    [a, b, c, d] => return ["{a}, {b}, {c} and {d} are level, and the margin is 2."]
    else => {}
  }

  var sentences = List<Text>()
  for first, ahead in scoring {
    for second, behind in scoring {
      if first == second or ahead.size != ranked[3] or behind.size != ranked[2] { continue }
      (won, lost) = (quoted_except(ahead, behind), quoted_except(behind, ahead))
      words = if lost.is_empty() { "winning {won}" } else { "winning {won} but losing {lost}" }
      sentences.push(match lead {
        1 => "{names[first]} leads {names[second]} by only 1 (the margin is 2), {words}."
        else => "{names[first]} leads {names[second]} by {lead} (the margin is 2), {words}."
      })
    }
  }

  sentences
}

// Reads the ticks off the rows of small habits, as the forms that score for each writer.
fn ticked_forms(tally: [Text]) -> List<List<Str>> {
  end = tally.find_where(line => line.starts_with("points ")) else panic("no points")
  var ticked = List.filled(4, List<Str>())
  for line in tally[..end] {
    [form, "vs", ..] = line.words().list() else continue

    // Every cell has one dash, and the note's cell comes first.
    for seat, cell in line.split_text("–").list()[2..] {
      if cell.contains("✓") { ticked[seat].push(form) }
    }
  }

  ticked
}

test "in any case, the tally ticks the clues that score, and names those that decided it" (
  number: CaseNumber,
  verdicts: [Verdict; 8],
) {
  set_time_limit(120s)
  var player = Player(number, (72, 70))
  letters = ["1", "2", "3", "4"].map(key => leanings(read_letters(player.lines_after(key))))
  tabs = player.lines_after("").first_where(line => line.ends_with("? rules  b book"))
    else panic("no tabs")
  ["1", a, "2", b, "3", c, "4", d, ..] = tabs.words().list() else panic("no names in {tabs}")
  for verdict in verdicts {
    tally = player.lines_after(verdict_keys(verdict))
    note = leanings(read_note(tally))
    scoring = letters.map(writer => shared_forms(note, writer))
    expect ticked_forms(tally) == scoring
    expect true_standings([a, b, c, d], scoring)
      .any(sentence => tally.join(" ").contains(". {sentence} small habits "))

    _ = player.press("n")
  }
}

test "lining up any word of a note gives its true counts, whether or not it's a habit" {
  // The screen is tall enough to list every "the" without a scrollbar.
  var player = Player(each(1..=6), (72, 150))
  var texts: List<Text> = [read_note(player.lines_after(""))]
  texts += ["1", "2", "3", "4"].map(key => read_letters(player.lines_after(key)))
  for spelling in texts[0].words() {
    word = spelling.trim_chars(ascii_set(".,;:!?"))
    if word.is_empty() { continue }

    screen = player.lines_after("/{word}\r")
    heading = screen.find_where(line => line.contains(" habit ") and line.contains(" note "))
      else panic("no table for {word}")
    if screen[heading].starts_with("nobody's habit") {
      counts = texts.map(text => "{count(text, word)}").join(" ")
      expect screen[heading + 1].words().list().join(" ") == "{word} {counts}"
    } else {
      expect check_counts(screen, texts).has(word)
    }
  }
}

// `habits` is the summary's line of one writer's small habits.
fn true_slips(habits: Str, letters: Str) -> List<Text> {
  var lines = List<Text>()
  for real in habits.words() {
    (a, b) = small_pairs.first_where(pair => pair.0 == real or pair.1 == real) else panic("{real}")
    other = if real == a { b } else { a }
    (slipped, kept) = (count(letters, other), count(letters, real))
    if slipped > kept {
      lines.push("slipped in the letters: \"{other}\" {slipped}, \"{real}\" {kept}")
    }
  }

  lines
}

test "in any case, the summary counts each habit that a writer's letters lean against" (
  number: CaseNumber,
) {
  set_time_limit(120s)
  var player = Player(number, (72, 70))
  letters = ["1", "2", "3", "4"].map(key => read_letters(player.lines_after(key)))
  screen = player.lines_after(decline_all).filter(line => not line.is_empty())
  entries = screen[..screen.size - 1].split_where(line => line.contains(", known for ")).list()
  expect entries.size == 5
  for seat, entry in entries[1..] {
    // On this narrow screen, the twelve habits may take two lines.
    end = entry.find_where(line => line.starts_with("slipped ")) else entry.size
    habits = entry[..end].join(" ")
    expect habits.words().count() == 12
    expect entry[end..] == true_slips(habits, letters[seat])
  }
}
