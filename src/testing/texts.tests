// The game's sentences, as patterns and as they come out in a case.
import ../casefile { Case }
import ../document { Document, Token }
import ../habits { Habit }
import ../patterns { letter_closings, letter_news, letter_openings }
import ../patterns { note_demands, note_details, note_openings }

pub fn letter_groups() -> List<[Str]> { [letter_openings, letter_news, letter_closings] }

pub fn note_groups() -> List<[Str]> { [note_openings, note_details, note_demands] }

pub fn pattern_groups() -> List<[Str]> { letter_groups() + note_groups() }

pub fn documents(case: Case) -> List<Document> {
  case.cast.samples.flat_map(letters => letters) + case.notes.map(note => note.text)
}

pub fn usual_form(token: Token) -> Str {
  if Habit.of_word(token.word) is some(habit) { habit.usual } else { token.word }
}
