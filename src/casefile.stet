// A whole case: the affair, the writers and the queue of disputed notes. It's all composed at the
// start, from the case's number, and nothing in it changes afterward.
import random { Rng }
import ./affairs { Affair, affairs }
import ./cast { Cast }
import ./document { Document }
import ./evidence { Evidence, describes, stands_out, weigh }
import ./habits { Habit, Seat, Style, writer_count }
import ./patterns { note_demands, note_details, note_openings }

pub type CaseNumber = Int where it >= 1

// Any number makes a case, but a short one is easier to pass on to a friend.
const short_numbers = 99_999

// Draws evenly from the short numbers that aren't taken, or a longer one if none is left.
pub fn random_number(taken: [CaseNumber]) -> CaseNumber {
  claim not taken.has(result)

  var number: CaseNumber = 1 + Random.below(max(short_numbers - taken.size, 1))
  rising = taken.sorted()
  for at, other in rising {
    invariant every passed in rising[..at] { passed != number }

    if other <= number { number += 1 }
  }

  number
}

pub const note_count = 8

// `model` is the writer whom the author was imitating, if any.
pub data Note { text: Document, evidence: Evidence, author: Seat, model: Seat? }

// A note's `model`, as the book saves it. A Seat? wouldn't do there, because none already means
// that an older book doesn't say, so a note in its author's own style needs a case of its own.
pub type Guise = own | imitating(Seat)

pub fn Note.guise(self) -> Guise {
  claim every seat: Seat { (result == :imitating(seat)) == (@model == seat) }

  if @model is some(model) { :imitating(model) } else { :own }
}

// The note's counts are those of the visible text, and they don't accuse an innocent writer.
pub spec fn is_fair(note: Note, cast: Cast) -> Bool {
  describes(note.evidence, note.text, cast.samples) and every seat: Seat {
    if stands_out(note.evidence, seat) { seat == note.author }
  }
}

// The note never slips in a striking habit of the writer that it's meant to look like.
spec fn looks_the_part(note: Note, cast: Cast) -> Bool {
  note.model != note.author
    and cast.writers[note.model else note.author].style.is_kept(:striking, note.text)
}

// The style has the author's small habits, and the model's striking ones if it's an imitation.
spec fn is_style_of(note: Note, cast: Cast, style: Style) -> Bool {
  every habit: Habit {
    source = if habit.kind is :small { note.author } else { note.model else note.author }
    style.preference(habit) == cast.writers[source].style.preference(habit)
  }
}

pub type Case {
  pub readonly number: CaseNumber,
  pub readonly affair: Affair,
  pub readonly cast: Cast,
  pub readonly notes: List<Note>,
}
  claim @notes.size == note_count
  claim every note in @notes { is_fair(note, @cast) }
  claim every note in @notes { looks_the_part(note, @cast) }
  claim @cast.keeps_striking_habits()

pub fn Case.new(number: CaseNumber) -> Case {
  // Every letter on file was written in its own writer's style, and every note in its author's.
  claim every seat: Seat {
    every letter in result.cast.samples[seat] {
      any Style.write(style, _, _) returned text {
        identical(text, letter) and identical(style, result.cast.writers[seat].style)
      }
    }
  }

  claim every note in result.notes {
    any Style.write(style, _, _) returned text {
      identical(text, note.text) and is_style_of(note, result.cast, style)
    }
  }

  var rng = random.new(number)
  affair = affairs[rng.below(affairs.size)]
  cast = Cast.invent(affair, edit rng)

  var deck = Deck {
    openings: copy note_openings,
    details: copy note_details,
    demands: copy note_demands,
  }

  var notes = List<Note>()
  for plan in deal_plans(edit rng) {
    notes.push(compose_note(plan, affair, cast, edit deck, edit rng))
  }

  Case { number, affair, cast, notes }
}

table Plan       | is_imitation: Bool | is_thin: Bool {
  own_hand       | false              | false
  imitation      | true               | false
  thin           | false              | true
  thin_imitation | true               | true
}

// Half of the queue is left to chance, so that the last answer rarely follows from the others. It
// does if the first seven notes are all clear, since the eighth then has to be thin.
fn deal_plans(edit rng: Rng) -> [Plan; note_count] {
  var plans: [Plan; note_count] = [
    :own_hand,
    :imitation,
    :imitation,
    :thin,
    :own_hand,
    :own_hand,
    :own_hand,
    :own_hand,
  ]
  for edit plan in plans[note_count / 2..] {
    plan = match rng.below(10) {
      0..=3 => :own_hand
      4..=6 => :imitation
      7 => :thin
      else => :thin_imitation
    }
  }

  rng.shuffle(edit plans)
  plans
}

// The patterns that no note in this case has used yet.
type Deck { openings: List<Str>, details: List<Str>, demands: List<Str> }

fn Deck.peek(self, edit rng: Rng) -> List<Str> {
  rng.sample(@openings, 1) + rng.sample(@details, 2) + rng.sample(@demands, 1)
}

fn Deck.discard(edit self, used: [Str]) {
  @openings.retain(pattern => not used.has(pattern))
  @details.retain(pattern => not used.has(pattern))
  @demands.retain(pattern => not used.has(pattern))
}

// Drafts notes until one turns out as planned. Only the choice of drafts differs between a thin
// note and a clear one: both have four sentences, and the author's usual habits.
fn compose_note(plan: Plan, affair: Affair, cast: Cast, edit deck: Deck, edit rng: Rng) -> Note {
  claim is_fair(result, cast)

  // The note names the author and the model of the draft that was kept.
  claim last Style.write(style, _, _) returned text
    and identical(text, result.text)
    and is_style_of(result, cast, style)
  claim looks_the_part(result, cast)

  loop {
    author: Seat = rng.below(writer_count)
    apparent: Seat = if plan.is_imitation {
      (author + rng.between(1, writer_count - 1)) % writer_count
    } else {
      author
    }

    style = cast.writers[author].style.imitating(cast.writers[apparent].style)
    sentences = deck.peek(edit rng)
    text = style.write(affair.paragraph(sentences, edit rng), edit rng)
    evidence = weigh(text, cast.samples)

    wanted: Seat? = if plan.is_thin { none } else { author }
    if evidence.finding() == wanted
        and evidence.clues.any(clue => clue.habit.kind is :striking and clue.in_note.rival > 0) {
      deck.discard(sentences)
      return Note { text, evidence, author, model: if plan.is_imitation { apparent } else { none } }
    }
  }
}
