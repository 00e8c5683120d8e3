// What follows a verdict: who wrote the note, and the clues that mattered.
import extra/tui { Style }
import ./casefile { Note }
import ./cast { Cast }
import ./colours { outcome_style, writer_style }
import ./count_table
import ./evidence { Clue, Evidence, margin }
import ./habits { Habit, Kind, Seat }
import ./hearing { Verdict, judge }
import ./layout { Line, bold, dim, paragraph, run }

pub fn page(note: Note, verdict: Verdict, cast: Cast, sheet: [Habit], width: Size) -> List<Line> {
  outcome = judge(note, verdict)
  headline: Line = [
    run("{outcome.title}, +{outcome.credit}. ", outcome_style(outcome)),
    run("{truth(note, verdict, cast)} {standing(note.evidence, cast)}"),
  ]

  var lines = tui.wrap(headline, width)
  for kind in Kind.all {
    lines.push(count_table.heading(kind.heading, cast))
    for clue in note.evidence.clues {
      if clue.habit.kind == kind and clue.matters() {
        lines.push(count_table.marked_row(clue, is_missed: not sheet.has(clue.habit)))
      }
    }

    if kind is :small { lines.push(points_row(note.evidence)) }
  }

  lines + paragraph("✓ favours the same form as the note   * you didn't line this up", width, dim)
}

fn truth(note: Note, verdict: Verdict, cast: Cast) -> Text {
  var text = "{cast.writers[note.author].name()} wrote it"
  if note.model is some(model) { text.add(", imitating {cast.writers[model].name()}") }
  if verdict is :name(named) and named != note.author {
    text.add("; you named {cast.writers[named].surname}")
  }

  text + "."
}

// Compares the leader with the runner-up, and names the clues that came between them.
fn standing(evidence: Evidence, cast: Cast) -> Text {
  seats: List<Seat> = [0, 1, 2, 3]
  ranked = seats.sorted_by(seat => -evidence.points(seat))
  (first, second) = (ranked[0], ranked[1])
  (leader, runner_up) = (cast.writers[first].surname, cast.writers[second].surname)
  lead = evidence.lead(first)
  if lead == 0 {
    level = seats
      .filter(seat => evidence.points(seat) == evidence.points(first))
      .map(seat => cast.writers[seat].surname)
    last = level.size - 1
    return "{level[..last].join(", ")} and {level[last]} are level, and the margin is {margin}."
  }

  gained = forms(evidence, first, second)
  lost = forms(evidence, second, first)
  amount = if lead < margin { "only {lead}" } else { "{lead}" }
  against = if lost.is_empty() { "" } else { " but losing {lost}" }
  "{leader} leads {runner_up} by {amount} (the margin is {margin}), winning {gained}{against}."
}

// Quotes the note's form of each small habit that scores for `winner` and not for `loser`.
fn forms(evidence: Evidence, winner: Seat, loser: Seat) -> Text {
  evidence.clues
    .filter(clue => clue.habit.kind is :small and clue.fits(winner) and not clue.fits(loser))
    .map(clue => "\"{clue.habit.spelling(count_table.leading_form(clue))}\"")
    .join(", ")
}

fn points_row(evidence: Evidence) -> Line {
  count_table.row(
    "Points",
    "",
    bold,
    seat => (
      "{evidence.points(seat)}",
      Style { ..writer_style(seat), reverse: evidence.finding() == seat },
    ),
  )
}
