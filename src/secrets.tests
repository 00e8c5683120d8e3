// Nothing tells the player the answer before the verdict. These tests press the same keys in two
// cases that read alike and differ in their secrets, and compare the screens, colours included.
import extra/term_ui as ui
import extra/tui { Event, Run }
import ./app { App, app_for }
import ./casefile { Case, CaseNumber, note_count, with_other_secrets }
import ./habits { Habit, Seat, writer_count }
import ./shelf { FakeShelf, Shelf }
import ./view

with Shelf = FakeShelf {}

type Secret = author | model | whether_imitation
type Position = Int where 0 <= it < note_count
type Choices = List<u8> where it.size <= 30

const escape = "\x1b"

type World { app: App, session: ui.Session = ui.Session.new((80, 60)) }

fn World.screen(edit self) -> List<List<Run>> {
  @session.render((edit provider) => with ui.View = edit provider { view.show(edit @app) }).runs()
}

type Twins { real: World, other: World }

// Plays both cases as far as the note at `position`, which is the first whose author may differ.
fn Twins.new(case: Case, position: Position, author: Seat, model: Seat?) -> Twins {
  var twins = Twins {
    real: World { app: app_for(case) },
    other: World { app: app_for(with_other_secrets(case, position, author, model)) },
  }

  expect twins.look_alike()
  for _ in 0..position {
    expect twins.look_alike_after("vty") and twins.look_alike_after("n")
  }

  twins
}

fn Twins.look_alike(edit self) -> Bool { @real.screen() == @other.screen() }

fn Twins.look_alike_after(edit self, keys: Str) -> Bool {
  @real.session.send_keys(keys)
  @other.session.send_keys(keys)
  @look_alike()
}

fn Twins.send_event(edit self, event: Event) {
  @real.session.send_event(event)
  @other.session.send_event(event)
}

test "no page or prompt depends on a note's author or model, until its verdict" {
  Shelf.is_broken = true  // so that q asks first
  (case, position) = (Case(12), each(0..note_count))
  note = case.notes[position]
  other_model: Seat = ((note.model else note.author) + 1) % writer_count
  var author = note.author, model = note.model
  match each(Secret.all) {
    :author => author = (author + 1) % writer_count
    :model => model = other_model
    :whether_imitation => model = if model is none { other_model } else { none }
  }

  var twins = Twins(case, position, author, model)
  for keys in ["?", "1", "2", "3", "4", "\r", "/", "the\r", "w"] {
    expect twins.look_alike_after(keys)
  }

  for habit in Habit.all { expect twins.look_alike_after("/{habit.usual}\r") }
  for keys in ["w", "1", "2", "3", "4", "b", "b", "q", escape, "v"] {
    expect twins.look_alike_after(keys)
  }

  for choice in ["1", "2", "3", "4", "t"] {
    for keys in [choice, "n", "v"] { expect twins.look_alike_after(keys) }
  }

  expect not twins.look_alike_after("ty")
}

test "no keys bring out a secret before the verdict, in any case" (
  number: CaseNumber,
  position: Position,
  author: Seat,
  model: Seat?,
  choices: Choices,
  saving_fails: Bool,
) {
  set_time_limit(120s)
  Shelf.is_broken = saving_fails
  var twins = Twins(Case(number), position, author, model)
  for choice in choices {
    events = twins.real.session.active_events()
    expect events == twins.other.session.active_events()
    event = events[choice % events.size]

    // That would give the verdict.
    if event is :key(:char('y'), _) and twins.real.app.prompt is some(:confirm(_)) { continue }

    // That would leave the altered case.
    if event is :key(:enter, _) and twins.real.app.casebook_row is not none { continue }
    twins.send_event(event)
    expect twins.look_alike()
  }
}
