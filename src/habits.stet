// The choices that give a writer away, and the styles that are made of them.
import random { Rng }
import ./document { Document, Token }

pub const writer_count = 4

// One of a case's writers, by position.
pub type Seat = Int where 0 <= it < writer_count

// An imitator notices a striking habit, and overlooks a small one.
pub table Kind | heading: Str {
  small        | "Small habits"
  striking     | "Striking (no points)"
}

// Each habit is a choice between two forms. A form is one token, in lower case.
pub table Habit | kind: Kind | usual: Str | rival: Str {
  whilst        | :small     | "while"    | "whilst"
  amongst       | :small     | "among"    | "amongst"
  towards       | :small     | "toward"   | "towards"
  upon          | :small     | "on"       | "upon"
  though        | :small     | "although" | "though"
  till          | :small     | "until"    | "till"
  maybe         | :small     | "perhaps"  | "maybe"
  since         | :small     | "because"  | "since"
  gray          | :small     | "grey"     | "gray"
  hyphen        | :small     | "today"    | "to-day"
  bare_title    | :small     | "mr."      | "mr"
  colon         | :small     | ";"        | ":"
  ampersand     | :striking  | "and"      | "&"
  shouting      | :striking  | "!"        | "!!"
  trailing_off  | :striking  | "—"        | "..."
  thru          | :striking  | "through"  | "thru"
  nite          | :striking  | "night"    | "nite"
  verry         | :striking  | "very"     | "verry"
  shew          | :striking  | "show"     | "shew"
  beleive       | :striking  | "believe"  | "beleive"
}

pub type Form = usual | rival

pub fn Form.other(self) -> Form {
  if self is :usual { :rival } else { :usual }
}

pub fn Habit.word(self, form: Form) -> Str {
  if form is :usual { @usual } else { @rival }
}

// The form as it's written in the middle of a sentence.
pub fn Habit.spelling(self, form: Form) -> Text {
  if self is :bare_title { with_capital_of("Mr", @word(form)) } else { @word(form) }
}

// Returns the habit that has this lower-case word as one of its forms.
pub fn Habit.of_word(word: Str) -> Habit? {
  claim every habit: Habit {
    (result == habit) == (word == habit.usual or word == habit.rival)
  }

  for habit in Habit.all {
    if habit.usual == word or habit.rival == word { return habit }
  }

  none
}

// A writer uses the other form of a small habit about once in this many times.
const slip_odds = 10

// `quirks` lists the habits in which the writer prefers the rival form.
pub data Style { quirks: List<Habit> }

pub fn Style.preference(self, habit: Habit) -> Form {
  if @quirks.has(habit) { :rival } else { :usual }
}

// The style in which this writer would forge a note by `model`.
pub fn Style.imitating(self, model: Style) -> Style {
  claim every habit: Habit {
    if habit.kind is :striking { result.preference(habit) == model.preference(habit) }
  }

  claim every habit: Habit {
    if habit.kind is :small { result.preference(habit) == @preference(habit) }
  }

  kept = @quirks.filter(habit => habit.kind is :small)
  copied = model.quirks.filter(habit => habit.kind is :striking)
  Style { quirks: kept + copied }
}

// The token is the form of this habit that the writer doesn't prefer.
spec fn Style.is_slip(self, token: Token, habit: Habit) -> Bool {
  token.word == habit.word(@preference(habit).other())
}

// The document never slips in a habit of this kind.
pub spec fn Style.is_kept(self, kind: Kind, document: Document) -> Bool {
  every token in document.tokens {
    every habit: Habit {
      if habit.kind == kind { not @is_slip(token, habit) }
    }
  }
}

spec fn is_same_but_for_form(a: Token, b: Token) -> Bool {
  a == b
    or (a.gap == b.gap
      and Habit.of_word(a.word) is not none
      and Habit.of_word(a.word) == Habit.of_word(b.word))
}

fn draws_a_slip(edit rng: Rng) -> Bool { rng.below(slip_odds) == 0 }

// Rewrites a draft as this writer would put it.
pub fn Style.write(self, draft: Str, edit rng: Rng) -> Document {
  // A striking habit never slips, and a small one slips only by chance.
  claim @is_kept(:striking, result)
  claim if draws_a_slip never returned true { @is_kept(:small, result) }

  // Nothing changes but the forms of habits.
  claim result.tokens.size == Document.parse(draft).tokens.size
  claim every at, token in Document.parse(draft).tokens {
    is_same_but_for_form(token, result.tokens[at])
  }

  var written = Document.parse(draft)
  for at, edit token in written.tokens {
    invariant every done in written.tokens[..at] {
      every habit: Habit {
        if @is_slip(done, habit) { habit.kind is :small and draws_a_slip returned true }
      }
    }

    habit = Habit.of_word(token.word) else continue
    slips = habit.kind is :small and draws_a_slip(edit rng)
    form = if slips { @preference(habit).other() } else { @preference(habit) }
    token = habit.in_place_of(token, form)
  }

  written
}

fn Habit.in_place_of(self, token: Token, form: Form) -> Token {
  claim result.word == @word(form) and result.gap == token.gap

  Token(token.gap, with_capital_of(token.text, @word(form)))
}

fn with_capital_of(original: Str, word: Str) -> Text {
  if original[0] is 'A'..='Z' { word[..1].upper_ascii() + word[1..] } else { word }
}

// Which writers prefer the rival form, for each small habit in some order. Any two writers differ
// in six habits, and the last two rows tell nobody apart.
const splits: List<List<Seat>> = [
  [0, 1],
  [2, 3],
  [0, 2],
  [1, 3],
  [0, 3],
  [1, 2],
  [0],
  [1],
  [0, 1, 3],
  [0, 1, 2],
  [],
  [0, 1, 2, 3],
]

// Invents a style for each writer, with two striking habits that nobody else has.
pub fn deal_styles(edit rng: Rng) -> [Style; writer_count] {
  var small = Habit.all.filter(habit => habit.kind is :small)
  var striking = Habit.all.filter(habit => habit.kind is :striking)
  rng.shuffle(edit small)
  rng.shuffle(edit striking)

  var styles = [Style { quirks: [] }; writer_count]
  for at, habit in small {
    for seat in splits[at] { styles[seat].quirks.push(habit) }
  }

  for at, habit in striking { styles[at % writer_count].quirks.push(habit) }

  styles
}
