// Before a verdict, only the text and its counts tell whether a note is thin, or who leads. These
// tests press the same keys in three cases that differ only in the small habits of their letters.
// In one, every writer has the usual forms, and in another the rival ones, so nobody leads in
// either. The third may have any right verdict. Each row of its screen has to be the same as in one
// of the other two, colours included, but for which way round its counts go.
import random
import sim
import extra/term_ui as ui
import extra/tui { Event, Run }
import ./app { App, app_for }
import ./book { Book }
import ./casefile { Case, CaseNumber, note_count, with_leanings }
import ./evidence { margin }
import ./habits { Form, Habit, Seat, writer_count }
import ./layout { Line }
import ./shelf { FakeShelf, Shelf }
import ./view

with Shelf = FakeShelf {}

type Position = Int where 0 <= it < note_count
type Choices = List<u8> where it.size <= 30

const escape = "\x1b"

type World { app: App, session: ui.Session }

fn World.new(take case: Case, size: (Int, Int)) -> World {
  World { app: app_for(case), session: ui.Session.new(size) }
}

fn World.screen(edit self) -> List<Line> {
  @session.render((edit provider) => with ui.View = edit provider { view.show(edit @app) }).runs()
}

fn without_leanings(row: Line) -> Line {
  row.map(part => Run { ..part, text: part.text.replace("0–1", "1–0") })
}

type Triplets { worlds: [World; 3] }

// Plays all three as far as the note at `position`, which is the first whose evidence differs.
fn Triplets.new(
  case: Case,
  position: Position,
  size: (Int, Int),
  leaning: fn(Seat, Habit) -> Form,
) -> Triplets {
  var triplets = Triplets {
    worlds: [
      World(with_leanings(case, position, leaning), size),
      World(with_leanings(case, position, (_, _) => :usual), size),
      World(with_leanings(case, position, (_, _) => :rival), size),
    ],
  }

  expect triplets.hints() == []
  for _ in 0..position {
    for keys in ["v", "t", "y", "n"] { expect triplets.hints_after(keys) == [] }
  }

  triplets
}

// The case in which somebody may lead.
fn Triplets.real(self) -> read World { @worlds[0] }

// The rows of its screen that neither of the others shows.
fn Triplets.hints(edit self) -> List<Line> {
  var screens = List<List<Line>>()
  for edit world in @worlds { screens.push(world.screen().map(without_leanings)) }

  var hints = List<Line>()
  for at, row in screens[0] {
    if row != screens[1][at] and row != screens[2][at] { hints.push(row) }
  }

  hints
}

fn Triplets.hints_after(edit self, keys: Str) -> List<Line> {
  for edit world in @worlds { world.session.send_keys(keys) }
  @hints()
}

fn Triplets.send_event(edit self, event: Event) {
  for edit world in @worlds { world.session.send_event(event) }
}

test "no page or prompt tells whether a note is thin, or who leads, until its verdict" {
  set_time_limit(120s)
  Shelf.is_broken = true  // so that q asks first
  (case, position) = (Case(12), each(0, note_count - 1))
  (leader, lead) = (each(0..writer_count), each(1..=3))

  // Everyone leans away from the note, except the leader in `lead` of its habits.
  clues = case.notes[position].evidence.clues.filter(
    clue => clue.habit.kind is :small and clue.in_note.favourite() is not none
  )
  var triplets = Triplets(case, position, (80, 60), (seat, habit) => {
    at = clues.find_where(clue => clue.habit == habit) else return :usual
    form = clues[at].in_note.favourite() else panic("a tie")
    if seat == leader and at < lead { form } else { form.other() }
  })

  evidence = triplets.real().app.hearing.evidence()
  expect evidence.lead(leader) == lead and (evidence.finding() == leader) == (lead >= margin)

  for keys in ["?", "1", "2", "3", "4", "\r", "/", "the\r", "w", "v", escape] {
    expect triplets.hints_after(keys) == []
  }

  for habit in Habit.all {
    for keys in ["/{habit.usual}\r", "w"] { expect triplets.hints_after(keys) == [] }
  }

  for keys in ["?", "1", "2", "3", "4", "/", escape, "b", "b", "q", escape, "v"] {
    expect triplets.hints_after(keys) == []
  }

  for keys in ["", "1", "nv2", "nv3", "nv4", "nvt"] {
    expect triplets.hints_after(keys) == []
    for size in [(60, 12), (72, 18), (120, 60)] {
      for edit world in triplets.worlds { world.session.resize(size) }
      expect triplets.hints() == []
    }
  }

  expect triplets.hints_after("y") != []
}

test "no keys bring out such a hint, in any case or on any screen" (
  number: CaseNumber,
  position: Position,
  choices: Choices,
  saving_fails: Bool,
) {
  set_time_limit(120s)
  Shelf.is_broken = saving_fails
  size = sim.one_of([(60, 12), (72, 18), (80, 24), (120, 60)])

  // As parameters, the leanings would be drawn nearly all alike, and then nobody would lead.
  var rng = random.new(number)
  var triplets = Triplets(Case(number), position, size, (_, _) => Form.all[rng.below(2)])
  for choice in choices {
    events = triplets.real().session.active_events()
    expect triplets.worlds.all(world => world.session.active_events() == events)
    event = events[choice % events.size]

    // That would give the verdict.
    if event is :key(:char('y'), _) and triplets.real().app.prompt is some(:confirm(_)) { continue }

    // That would leave the altered case.
    if event is :key(:enter, _) and triplets.real().app.casebook_row is not none { continue }
    triplets.send_event(event)
    expect triplets.hints() == []
  }
}

test "in case 12, the verdict prompt is the same on thin notes and clear ones" {
  case = Case(12)
  expect case.notes[..3].map(note => note.evidence.finding()) == [none, none, 3]

  var world = World { app: App(12, Book()), session: ui.Session.new((80, 24)) }
  var prompts = List<Line>()
  for _ in case.notes {
    world.session.send_keys("v")
    prompts.push_unique(world.screen()[23])
    world.session.send_keys("tyn")
  }

  expect prompts.size == 1 and prompts[0].any(part => part.text.contains("t too thin"))
}
