// The Sheet page: the counts that the player has collected for this note. Adding them up is left to
// the player.
import ./count_table
import ./evidence { margin }
import ./habits { Habit, Kind }
import ./hearing { Hearing }
import ./layout { Line, dim, paragraph }

pub fn page(hearing: Hearing, sheet: [Habit], width: Size) -> List<Line> {
  if sheet.is_empty() {
    return paragraph(
      "Nothing yet. Find a word or a mark in the note that another writer might have put differently, and line it up. Its counts will be kept here.",
      width,
    )
  }

  var lines = List<Line>()
  for kind in Kind.all {
    clues =
      hearing.evidence().clues.filter(clue => clue.habit.kind == kind and sheet.has(clue.habit))
    if clues.is_empty() { continue }
    lines.push(count_table.heading(kind.heading, hearing.cast()))
    lines += clues.map(clue => count_table.clue_row(clue))
    lines.push([])
  }

  lines + paragraph(
    "A writer scores for a small habit if the first number is the larger, in both the note and their letters. It takes a lead of {margin} to name one.",
    width,
    dim,
  )
}
