// Nothing tells the player the answer before the verdict. These tests press the same keys in two
// cases that read alike and differ in their secrets, and compare the screens, colours included.
import extra/term_ui as ui
import extra/tui { Event, Run }
import ./app { App, app_for }
import ./book { Book }
import ./casefile { Case, CaseNumber, note_count, with_other_secrets }
import ./habits { Habit, Seat, writer_count }
import ./shelf { FakeShelf, Shelf }
import ./view { down }

with Shelf = FakeShelf {}

type Secret = author | model | whether_imitation
type Position = Int where 0 <= it < note_count
type Choices = List<u8> where it.size <= 30

const escape = "\x1b"

type World { app: App, session: ui.Session = ui.Session.new((80, 60)) }

fn World.screen(edit self) -> List<List<Run>> {
  @session.render((edit provider) => with ui.View = edit provider { view.show(edit @app) }).runs()
}

type Twins { real: World, other: World }

// Plays both cases as far as the note at `position`, which is the first whose author may differ.
fn Twins.new(case: Case, position: Position, author: Seat, model: Seat?) -> Twins {
  var twins = Twins {
    real: World { app: app_for(case) },
    other: World { app: app_for(with_other_secrets(case, position, author, model)) },
  }

  expect twins.look_alike()
  for _ in 0..position {
    expect twins.look_alike_after("vty") and twins.look_alike_after("n")
  }

  twins
}

fn Twins.look_alike(edit self) -> Bool { @real.screen() == @other.screen() }

fn Twins.look_alike_after(edit self, keys: Str) -> Bool {
  @real.session.send_keys(keys)
  @other.session.send_keys(keys)
  @look_alike()
}

fn Twins.send_event(edit self, event: Event) {
  @real.session.send_event(event)
  @other.session.send_event(event)
}

test "no page or prompt depends on a note's author or model, until its verdict" {
  Shelf.is_broken = true  // so that q asks first
  (case, position) = (Case(12), each(0..note_count))
  note = case.notes[position]
  other_model: Seat = ((note.model else note.author) + 1) % writer_count
  var author = note.author, model = note.model
  match each(Secret.all) {
    :author => author = (author + 1) % writer_count
    :model => model = other_model
    :whether_imitation => model = if model is none { other_model } else { none }
  }

  var twins = Twins(case, position, author, model)
  for keys in ["?", "1", "2", "3", "4", "\r", "/", "the\r", "w"] {
    expect twins.look_alike_after(keys)
  }

  for habit in Habit.all { expect twins.look_alike_after("/{habit.usual}\r") }
  for keys in ["w", "1", "2", "3", "4", "b", "b", "q", escape, "v"] {
    expect twins.look_alike_after(keys)
  }

  for choice in ["1", "2", "3", "4", "t"] {
    for keys in [choice, "n", "v"] { expect twins.look_alike_after(keys) }
  }

  expect not twins.look_alike_after("ty")
}

test "no keys bring out a secret before the verdict, in any case" (
  number: CaseNumber,
  position: Position,
  author: Seat,
  model: Seat?,
  choices: Choices,
  saving_fails: Bool,
) {
  set_time_limit(120s)
  Shelf.is_broken = saving_fails
  var twins = Twins(Case(number), position, author, model)
  for choice in choices {
    events = twins.real.session.active_events()
    expect events == twins.other.session.active_events()
    event = events[choice % events.size]

    // That would give the verdict.
    if event is :key(:char('y'), _) and twins.real.app.prompt is some(:confirm(_)) { continue }

    // That would leave the altered case.
    if event is :key(:enter, _) and twins.real.app.casebook_row is not none { continue }
    twins.send_event(event)
    expect twins.look_alike()
  }
}

// A case that's in the book is opened at the start or from its row. The other two begin a new one.
type Opening = at_start | from_row | from_new_case_row | from_summary

fn World.press(edit self, keys: Str) {
  @session.send_keys(keys)
  _ = @screen()
}

// The screen is small, so that a page could be scrolled.
fn small_world(take app: App) -> World { World { app, session: ui.Session.new((72, 18)) } }

fn opened(number: CaseNumber, book: Book, opening: Opening) -> World {
  if opening is :at_start { return small_world(App(number, book)) }
  var world = small_world(App(if number == Int.max_value() { 1 } else { number + 1 }, book))
  if opening is not :from_row { Random.below.answer_next(number - 1) }
  world.press(match opening {
    :from_row => "b{down}\r"
    :from_new_case_row => "b\r"
    else => "vtyn".repeat(note_count) + "ny"
  })

  world
}

// The twin with other secrets gets to the same note by `keys`, without ever being opened.
fn expect_no_hint_on_opening(take other_case: Case, keys: Str, opening: Opening) {
  var other = small_world(app_for(other_case))
  other.press(keys)
  real = opened(other.app.hearing.case_number(), other.app.book, opening)
  var twins = Twins { real, other }
  for next in ["", "\r", "/", escape, "w", "1", "?", "v", "1", "n", "p", "n"] {
    expect twins.look_alike_after(next)
  }

  // To reach a summary, the real game had to add another case to its book.
  expect twins.look_alike_after("b") == (opening is not :from_summary)
}

// These end on a full sheet, which is where the case would reopen.
fn keys_to_reach(position: Position) -> Text {
  "vtyn".repeat(position) + Habit.all.map(habit => "/{habit.usual}\r").join("") + "w"
}

test "a new case gives no hint of its first note's author or model, however it's opened" {
  set_time_limit(120s)
  other_case = with_other_secrets(Case(each(1..=12)), 0, 0, none)
  expect_no_hint_on_opening(other_case, "", each(:at_start, :from_new_case_row, :from_summary))
}

test "nor does case 12, on whichever note it's reopened" {
  set_time_limit(120s)
  position = each(0..note_count)
  other_case = with_other_secrets(Case(12), position, 0, none)
  keys = each(keys_to_reach(position), "vtyn".repeat(position))
  if keys.is_empty() { return }
  expect_no_hint_on_opening(other_case, keys, each(:at_start, :from_row))
}

test "nor does any other case that's reopened" (
  number: CaseNumber,
  position: Position,
  author: Seat,
  model: Seat?,
  is_from_row: Bool,
) {
  set_time_limit(120s)
  other_case = with_other_secrets(Case(number), position, author, model)
  opening: Opening = if is_from_row { :from_row } else { :at_start }
  expect_no_hint_on_opening(other_case, keys_to_reach(position), opening)
}
