// A game in progress: the open case, the book, and what the player is looking at. Its methods are
// what the player can do, and they decide when to save: at each change, and at quitting if the file
// lacks any work. The rules of the game are in hearing.stet.
import ./book { Book }
import ./casefile { Case, CaseNumber, note_count }
import ./document { Document, Token }
import ./habits { Habit, Seat }
import ./hearing { Hearing, Verdict }
import ./layout
import ./shelf { Shelf, Trouble }

// What's shown below the note. The sheet and the tally share a tab, and the note's verdict alone
// decides which of them it has.
pub type Page = rules | letters(Seat) | line_up(word: Text) | sheet_or_tally | summary

// A question on the bottom line, which takes the keys until it's answered.
pub type Prompt = find | verdict | confirm(Verdict) | quit | new_case

// `cursor` is the position of a token in the note. `casebook_row` is the row that's chosen in the
// casebook, if that's open. It covers the case, which stays as it was. `trouble` is why the last
// save failed, if it did.
pub type App {
  pub readonly hearing: Hearing,
  pub readonly book: Book,
  pub readonly trouble: Trouble? = none,
  pub readonly page: Page = :rules,
  pub readonly cursor: Size = 0,
  pub readonly prompt: Prompt? = none,
  pub readonly casebook_row: Size? = none,
  pub typed: Text = "",
}
  // The summary gives the writers' real habits away, so it waits for the last verdict.
  claim if @page is :summary { @hearing.verdicts.size == note_count }

  // A new case is offered only with the summary showing.
  claim if @prompt == :new_case { @page is :summary }

  // The book has just the verdicts that the hearing has, so reopening the case undoes none.
  claim @book.has_verdicts(@hearing.case_number(), @hearing.verdicts)

  // view.show carries these rules on to the keys, which could replace the whole App.
  claim every method { @hearing.continues(old @hearing) }
  claim every method { @book.continues(old @book) }

// All but the case itself follows from the player's own work, so it can't hint at an answer. Every
// field that isn't named here has its default.
pub spec fn App.is_just_opened(self) -> Bool {
  identical(self, App { hearing: @hearing, book: @book, trouble: @trouble, page: @page })
    and @hearing.at == min(@hearing.verdicts.size, note_count - 1)
    and match @book.entries.get(@hearing.case_number()) {
      none => @page is :rules
      some(entry) if entry.rulings.size < note_count => @page is :sheet_or_tally
      some(_) => @page is :summary
    }
}

// Opens a case where the book left off.
pub fn App.new(number: CaseNumber, take book: Book, trouble: Trouble? = none) -> App {
  // This code could see the answers, but its result has no room for a hint.
  claim result.is_just_opened()
  claim identical(result.hearing, Hearing(Case(number), book.verdicts(number)))
  claim identical(result.book, book) and result.trouble == trouble

  hearing = Hearing(Case(number), book.verdicts(number))
  page: Page = if hearing.is_over() {
    :summary
  } else if book.entries.has(number) {
    :sheet_or_tally
  } else {
    :rules
  }

  App { hearing, book, trouble, page }
}

pub fn App.turn_to(edit self, take page: Page) {
  proved require page is not :summary or @hearing.is_over()

  (@prompt, @page) = (none, page)
}

pub fn App.ask(edit self, prompt: Prompt) {
  proved require prompt is not :new_case or @page is :summary

  @prompt = prompt
}

pub fn App.close_prompt(edit self) { @prompt = none }

pub fn App.show_casebook_at(edit self, row: Size) { @casebook_row = row }

pub fn App.close_casebook(edit self) { @casebook_row = none }

// The cursor skips the marks that everyone uses alike.
fn is_stop(token: Token) -> Bool { token.word != "." and token.word != "," }

pub fn App.cursor_left(edit self) {
  @cursor = @hearing.note_text().tokens[..@cursor].find_last_where(is_stop) else return
}

pub fn App.cursor_right(edit self) {
  skipped = @hearing.note_text().tokens[@cursor + 1..].find_where(is_stop) else return
  @cursor += skipped + 1
}

// Moves to the nearest word that's `rows` lower, when the note is set to this width.
pub fn App.cursor_down(edit self, rows: Int, width: Size) {
  note = @hearing.note_text()
  spots = layout.place(note, width)
  here = spots[@cursor]
  var candidates = List<Size>()
  for at, spot in spots {
    if spot.row == here.row + rows and is_stop(note.tokens[at]) { candidates.push(at) }
  }

  @cursor = candidates.min_by(at => (spots[at].column - here.column).abs()) else return
}

// The note's habits that the player lined up before its verdict.
pub fn App.sheet(self) -> List<Habit> { @book.sheet(@hearing.case_number(), @hearing.at) }

pub fn App.is_saved(self) -> Bool { @trouble is none }

// This saves the whole book, so it makes up for any earlier save that failed.
fn App.save(edit self) {
  @trouble = match Shelf.save(@book) {
    :saved => none
    :failed(trouble) => trouble
    :timed_out | :canceled | :malformed => :disk(:other)
  }
}

// A save can fail after its file is in place, and then a power cut could still undo it.
fn App.is_on_shelf(self) -> Bool {
  Shelf.load() is :found(kept)
    and @book.may_quit_with(kept)
    and (@is_saved() or Shelf.sync() is :saved)
}

// Saves if the shelf lacks any verdict or row. Returns whether the game can end without losing one.
pub fn App.save_if_lacking(edit self) -> Bool {
  if @book.entries.is_empty() or @is_on_shelf() { return true }
  @save()
  @is_saved()
}

fn App.line_up(edit self, word: Str) {
  @turn_to(:line_up(word))
  if @hearing.verdict() is not none { return }
  habit = Habit.of_word(word) else return
  if @hearing.evidence().clues.any(clue => clue.habit == habit) and not @sheet().has(habit) {
    @book.add_row(@hearing.case_number(), @hearing.affair().title, habit)
    @save()
  }
}

pub fn App.line_up_at_cursor(edit self) { @line_up(@hearing.note_text().tokens[@cursor].word) }

pub fn App.start_finding(edit self) { (@prompt, @typed) = (:find, "") }

// Only single tokens are counted, so the prompt stays open if there are several.
pub fn App.line_up_typed(edit self) {
  match Document.parse(@typed).tokens {
    [] => {}
    [token] => @line_up(token.word)
    else => return
  }

  @prompt = none
}

// The habits to colour in the text. A verdict reveals those that the player missed.
pub fn App.marked(self) -> List<Habit> {
  if @hearing.verdict() is none { return @sheet() }
  @hearing.evidence().clues.filter(clue => clue.matters()).map(clue => clue.habit)
}

pub fn App.give(edit self, verdict: Verdict) {
  // What the book keeps for the casebook's figures is what this note's tally is made from.
  claim @book.rulings(@hearing.case_number()).get(@hearing.at) is some(ruling)
    and @hearing.is_tallied_as(ruling.outcome, ruling.small_habits)
    and ruling.sheet == (old self).sheet()
    and ruling.guise == @hearing.judged_notes()[@hearing.at].guise()

  @hearing.give(verdict)
  outcome = @hearing.outcomes()[@hearing.at]
  small_habits = @hearing.evidence().small_habits()
  guise = @hearing.judged_notes()[@hearing.at].guise()
  (number, title) = (@hearing.case_number(), @hearing.affair().title)
  @book.add_ruling(number, title, verdict, outcome, small_habits, guise)
  @save()
  (@prompt, @page) = (none, :sheet_or_tally)
}

pub fn App.call_next_note(edit self) {
  @hearing.call_next_note()
  (@prompt, @page, @cursor) = (none, :sheet_or_tally, 0)
}

// The summary comes after the last note, which stays before the court meanwhile.
pub fn App.look_back(edit self) {
  if @page is not :summary {
    if @hearing.at == 0 { return }
    @hearing.recall_note()
  }

  (@prompt, @page, @cursor) = (none, :sheet_or_tally, 0)
}
