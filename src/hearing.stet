// The player's progress through a case: one verdict on each note in turn, and the credit for it.
import ./affairs { Affair }
import ./casefile { Case, CaseNumber, Note, note_count }
import ./cast { Cast }
import ./document { Document }
import ./evidence { Evidence, shows, stands_out }
import ./habits { Habit, Seat }

pub const full_credit = 10

pub type Verdict = name(Seat) | too_thin

pub table Outcome  | credit: Int | title: Str {
  identified       | full_credit | "Well named"
  rightly_declined | full_credit | "Rightly declined"
  lucky_guess      | 3           | "A lucky guess"
  too_cautious     | 3           | "Too cautious"
  wrongly_accused  | 0           | "Wrongly accused"
}

spec fn is_below_margin(note: Note) -> Bool {
  every seat: Seat { not stands_out(note.evidence, seat) }
}

// This doesn't ask who really wrote the note.
spec fn follows_the_evidence(note: Note, verdict: Verdict) -> Bool {
  match verdict {
    :name(seat) => stands_out(note.evidence, seat)
    :too_thin => is_below_margin(note)
  }
}

spec fn stated_credit(note: Note, verdict: Verdict) -> Int {
  if verdict is :name(seat) and seat != note.author { return 0 }
  if follows_the_evidence(note, verdict) { 10 } else { 3 }
}

pub fn judge(note: Note, verdict: Verdict) -> Outcome {
  // Declining earns full credit exactly when the evidence is below the margin.
  claim if verdict is :too_thin { (result.credit == 10) == is_below_margin(note) }

  // Naming a writer earns it exactly when they wrote the note, and the evidence says so.
  claim if verdict is :name(seat) {
    (result.credit == 10) == (seat == note.author and stands_out(note.evidence, seat))
  }

  // Needless caution and a lucky guess each earn 3.
  claim if verdict is :too_thin and not is_below_margin(note) { result.credit == 3 }
  claim if verdict == :name(note.author) and not stands_out(note.evidence, note.author) {
    result.credit == 3
  }

  // It never pays to accuse an innocent writer.
  claim if verdict is :name(seat) and seat != note.author { result.credit == 0 }

  finding = note.evidence.finding()
  match verdict {
    :too_thin => if finding is none { :rightly_declined } else { :too_cautious }
    :name(seat) if seat != note.author => :wrongly_accused
    :name(seat) => if finding == seat { :identified } else { :lucky_guess }
  }
}

// A player who goes by the visible evidence alone always earns full credit.
pub proof fn following_the_evidence_pays(case: Case, at: Size) {
  require at < case.notes.size
  claim match case.notes[at].evidence.finding() {
    some(seat) => judge(case.notes[at], :name(seat)).credit == full_credit
    none => judge(case.notes[at], :too_thin).credit == full_credit
  }
}

// `at` is the position in the queue of the note that's before the court. `case` is private because
// it knows who wrote every note, so list any new way to read it in `authors_are_hidden`.
pub type Hearing {
  case: Case,
  pub readonly at: Size = 0,
  pub readonly verdicts: List<Verdict> = [],
}
  claim @at < note_count and @at <= @verdicts.size <= note_count

  // The writers, their habits, their letters and the notes never change.
  claim every method { identical(@case, old @case) }

  // A verdict is final.
  claim every method {
    @verdicts.size >= (old @verdicts).size and @verdicts[..(old @verdicts).size] == old @verdicts
  }

// It's the same case, and every verdict that had been given still stands.
pub spec fn Hearing.continues(self, earlier: Hearing) -> Bool {
  identical(@case, earlier.case)
    and @verdicts.size >= earlier.verdicts.size
    and @verdicts[..earlier.verdicts.size] == earlier.verdicts
}

// Begins at the first note that has no verdict, or at the last if they all have.
pub fn Hearing.new(take case: Case, take verdicts: List<Verdict> = []) -> Hearing {
  require verdicts.size <= note_count

  Hearing { case, at: min(verdicts.size, note_count - 1), verdicts }
}

pub fn Hearing.case_number(self) -> CaseNumber { @case.number }

pub fn Hearing.affair(self) -> read Affair { @case.affair }

pub fn Hearing.cast(self) -> read Cast { @case.cast }

pub fn Hearing.note_text(self) -> read Document { @case.notes[@at].text }

pub fn Hearing.evidence(self) -> read Evidence { @case.notes[@at].evidence }

// The notes that have had their verdicts, which are the only ones whose authors may be known.
pub fn Hearing.judged_notes(self) -> [Note] { @case.notes[..@verdicts.size] }

// The verdict on the current note, once it's been given.
pub fn Hearing.verdict(self) -> Verdict? { @verdicts.get(@at) }

pub fn Hearing.is_over(self) -> Bool { @verdicts.size == note_count }

pub fn Hearing.give(edit self, verdict: Verdict) {
  require @verdict() is none
  claim @verdict() == verdict and @at == old @at

  @verdicts.push(verdict)
}

pub fn Hearing.call_next_note(edit self) {
  require @verdict() is not none and @at < note_count - 1

  @at += 1
}

pub fn Hearing.recall_note(edit self) {
  require @at > 0

  @at -= 1
}

// The current note's verdict had this outcome, and these are the small habits that its text uses.
pub spec fn Hearing.is_tallied_as(self, outcome: Outcome, small_habits: [Habit]) -> Bool {
  note = @case.notes[@at]
  @verdict() is some(verdict) and outcome == judge(note, verdict) and every habit: Habit {
    small_habits.has(habit) == (habit.kind is :small and shows(note.text, habit))
  }
}

pub fn Hearing.outcomes(self) -> List<Outcome> {
  claim result.size == @verdicts.size
  claim every at, outcome in result {
    outcome.credit == stated_credit(@case.notes[at], @verdicts[at])
  }

  List.filled_by(@verdicts.size, at => judge(@case.notes[at], @verdicts[at]))
}

pub fn Hearing.credit(self) -> Int {
  // Each verdict counts once, and is judged against its own note.
  claim result
    == range_list(0, @verdicts.size).sum(at => stated_credit(@case.notes[at], @verdicts[at]))

  // The total is perfect exactly when every verdict went by the visible evidence.
  claim 0 <= result <= 10 * @verdicts.size
  claim (result == 10 * @verdicts.size)
    == every at, verdict in @verdicts { follows_the_evidence(@case.notes[at], verdict) }

  @outcomes().sum(outcome => outcome.credit)
}

// The two hearings are alike, except in who wrote the notes that await a verdict, and as whom.
spec fn differ_only_in_authors(a: Hearing, b: Hearing) -> Bool {
  identical(a.case.number, b.case.number)
    and identical(a.case.affair, b.case.affair)
    and identical(a.case.cast, b.case.cast)
    and a.at == b.at
    and a.verdicts == b.verdicts
    and every at, note in a.case.notes {
      other = b.case.notes[at]
      if at < a.verdicts.size {
        identical(note, other)
      } else {
        identical(note.text, other.text) and identical(note.evidence, other.evidence)
      }
    }
}

// Nothing that another module can read depends on a note's author or model before its verdict.
pub proof fn authors_are_hidden(a: Hearing, b: Hearing) {
  require differ_only_in_authors(a, b)
  claim a.case_number() == b.case_number()
    and identical(a.affair(), b.affair())
    and identical(a.cast(), b.cast())
  claim identical(a.note_text(), b.note_text()) and identical(a.evidence(), b.evidence())
  claim identical(a.judged_notes(), b.judged_notes())
  claim a.verdict() == b.verdict() and a.is_over() == b.is_over()
  claim a.outcomes() == b.outcomes() and a.credit() == b.credit()
}
