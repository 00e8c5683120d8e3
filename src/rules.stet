// The Rules page, which also says what the case is about.
import extra/tui
import ./affairs { Affair }
import ./casefile { note_count }
import ./evidence { margin }
import ./hearing { Outcome, full_credit }
import ./layout { Line, bold, paragraph, run }

fn topic(title: Str, text: Str, width: Size) -> List<Line> {
  tui.wrap([run("{title} ", bold), run(text)], width)
}

pub fn page(affair: Affair, width: Size) -> List<Line> {
  var lines = paragraph(
    "{affair.summary} You are the court's language consultant. Each of {note_count} unsigned notes was written by one of the four people whose letters are on file.",
    width,
  )
  lines.push([])
  lines += topic(
    "Striking habits,",
    "such as \"thru\" or \"!!\", are easy to copy and score nothing. Some notes are imitations.",
    width,
  )
  lines += topic(
    "Small habits,",
    "such as \"whilst\" for \"while\" or \":\" for \";\", stay with a writer, who slips into the other form now and then, even in an imitation. Each habit gives 1 point to every writer whose letters favour the same form as the note, by using it more often than its rival. A tie favours neither.",
    width,
  )
  lines += topic(
    "The margin is {margin} points.",
    "Name a writer who leads all the others by {margin} or more. If nobody does, say that the evidence is too thin.",
    width,
  )
  lines += topic(
    "Credit",
    "goes by the counts that you can see: {full_credit} for that verdict, {Outcome.lucky_guess.credit} for a lucky guess, {Outcome.too_cautious.credit} for needless caution and {Outcome.wrongly_accused.credit} for accusing the innocent.",
    width,
  )
  lines
}
