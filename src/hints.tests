// Before a verdict, only the text and its counts tell whether a note is thin, or who leads. These
// tests press the same keys in three cases that differ only in the small habits of their letters.
// In one, every writer has the usual forms, and in another the rival ones, so nobody leads in
// either. The third may have any right verdict. Each row of its screen has to be the same as in one
// of the other two, colours included, but for which way round its counts go.
import random
import sim
import extra/tui { Run }
import ./casefile { Case, CaseNumber, note_count, with_leanings }
import ./evidence { margin }
import ./habits { Form, Habit, Seat, writer_count }
import ./layout { Line }
import ./shelf { FakeShelf, Shelf }
import ./testing/keys { escape }
import ./testing/look_alikes { Choices, LookAlikes, Position, Screens }
import ./testing/player { Player }

with Shelf = FakeShelf {}

fn without_leanings(row: Line) -> Line {
  row.map(part => Run { ..part, text: part.text.replace("0–1", "1–0") })
}

// The rows of the first screen that neither of the others shows.
fn hints(screens: Screens) -> List<Line> {
  rows = screens.map(screen => screen.map(without_leanings))
  var found = List<Line>()
  for at, row in rows[0] {
    if row != rows[1][at] and row != rows[2][at] { found.push(row) }
  }

  found
}

// Plays all three as far as the note at `position`, which is the first whose evidence differs.
// The case in which somebody may lead comes first.
fn triplets_at(
  case: Case,
  position: Position,
  size: (Int, Int),
  leaning: fn(Seat, Habit) -> Form,
) -> LookAlikes {
  var triplets = LookAlikes {
    players: [
      Player.of_altered(with_leanings(case, position, leaning), size),
      Player.of_altered(with_leanings(case, position, (_, _) => :usual), size),
      Player.of_altered(with_leanings(case, position, (_, _) => :rival), size),
    ],
  }

  expect hints(triplets.screens()) == []
  for _ in 0..position {
    for keys in ["v", "t", "y", "n"] { expect hints(triplets.press(keys)) == [] }
  }

  triplets
}

test "no page or prompt tells whether a note is thin, or who leads, until its verdict" {
  set_time_limit(120s)
  Shelf.is_broken = true  // so that q asks first
  (case, position) = (Case(12), each(0, note_count - 1))
  (leader, lead) = (each(0..writer_count), each(1..=3))

  // Everyone leans away from the note, except the leader in `lead` of its habits.
  clues = case.notes[position].evidence.clues.filter(
    clue => clue.habit.kind is :small and clue.in_note.favourite() is not none
  )
  var triplets = triplets_at(case, position, (80, 60), (seat, habit) => {
    at = clues.find_where(clue => clue.habit == habit) else return :usual
    form = clues[at].in_note.favourite() else panic("a tie")
    if seat == leader and at < lead { form } else { form.other() }
  })

  evidence = triplets.players[0].app.hearing.evidence()
  expect evidence.lead(leader) == lead and (evidence.finding() == leader) == (lead >= margin)

  for keys in ["?", "1", "2", "3", "4", "\r", "/", "the\r", "w", "v", escape] {
    expect hints(triplets.press(keys)) == []
  }

  for habit in Habit.all {
    for keys in ["/{habit.usual}\r", "w"] { expect hints(triplets.press(keys)) == [] }
  }

  for keys in ["?", "1", "2", "3", "4", "/", escape, "b", "b", "q", escape, "v"] {
    expect hints(triplets.press(keys)) == []
  }

  for keys in ["", "1", "nv2", "nv3", "nv4", "nvt"] {
    expect hints(triplets.press(keys)) == []
    for size in [(60, 12), (72, 18), (120, 60)] {
      for edit player in triplets.players { player.session.resize(size) }
      expect hints(triplets.screens()) == []
    }
  }

  expect hints(triplets.press("y")) != []
}

test "no keys tell whether a note is thin, or who leads, in any case or on any screen" (
  number: CaseNumber,
  position: Position,
  choices: Choices,
  saving_fails: Bool,
) {
  set_time_limit(120s)
  Shelf.is_broken = saving_fails
  size = sim.one_of([(60, 12), (72, 18), (80, 24), (120, 60)])

  // As parameters, the leanings would be drawn nearly all alike, and then nobody would lead.
  var rng = random.new(number)
  var triplets = triplets_at(Case(number), position, size, (_, _) => Form.all[rng.below(2)])
  triplets.press_drawn_keys(choices, screens => { expect hints(screens) == [] })
}

test "in case 12, the verdict prompt is the same on thin notes and clear ones" {
  case = Case(12)
  expect case.notes[..3].map(note => note.evidence.finding()) == [none, none, 3]

  var player = Player(12)
  var prompts = List<Line>()
  for _ in case.notes {
    player.session.send_keys("v")
    prompts.push_unique(player.styled_rows()[23])
    player.session.send_keys("tyn")
  }

  expect prompts.size == 1 and prompts[0].any(part => part.text.contains("t too thin"))
}
