// A letter or a note, as a list of words and marks. The screen draws these tokens and the evidence
// counts them, so there's no second copy of the text that could disagree.

// What separates a token from the one before it.
pub type Gap = joined | space | new_line

pub type Token { pub readonly gap: Gap, pub readonly text: Text, pub readonly word: Text }
  // "While" at the start of a sentence is a use of "while".
  claim @word == @text.lower_ascii()

pub fn Token.new(gap: Gap, text: Str) -> Token { Token { gap, text, word: text.lower_ascii() } }

pub data Document { tokens: List<Token> }

// Splits text into words, such as "to-day", "can't" and "Mr.", and marks, such as ";" and "!!".
pub fn Document.parse(text: Str) -> Document {
  chars = text.char_list()
  var tokens = List<Token>(), gap = Gap.joined, at = 0
  while at < chars.size {
    if chars[at].is_space() {
      gap = if chars[at] == '\n' or gap is :new_line { :new_line } else { :space }
      at += 1
      continue
    }

    end = token_end(chars, at)
    var spelling = ""
    for char in chars[at..end] { spelling.push_char(char) }
    tokens.push(Token(gap, spelling))
    (gap, at) = (:joined, end)
  }

  Document { tokens }
}

fn is_letter(char: Char) -> Bool { char is 'a'..='z' | 'A'..='Z' | '0'..='9' }

fn token_end(chars: [Char], start: Size) -> Size {
  var end = start + 1
  if not is_letter(chars[start]) {
    while chars.get(end) == chars[start] { end += 1 }
    return end
  }

  while is_in_word(chars, end) { end += 1 }
  is_title = chars[start..end] is ['M' | 'm', 'R' | 'r']
  if is_title and chars.get(end) == '.' { end + 1 } else { end }
}

// A hyphen or an apostrophe is part of a word only if a letter follows it.
fn is_in_word(chars: [Char], at: Size) -> Bool {
  char = chars.get(at) else return false
  is_letter(char) or (char is '-' | '\'' and chars.get(at + 1) is some(next) and is_letter(next))
}

pub fn Document.text(self) -> Text {
  var text = ""
  for token in @tokens {
    match token.gap {
      :joined => {}
      :space => text.add(" ")
      :new_line => text.add("\n")
    }

    text.add(token.text)
  }

  text
}

// How often a reader would find `word` in the document, with or without capitals.
pub spec fn visible_uses(document: Document, word: Str) -> Int {
  document.tokens.count(token => token.text.lower_ascii() == word)
}

pub fn Document.count(self, word: Str) -> Size {
  claim result == visible_uses(self, word)

  @tokens.count(token => token.word == word)
}
