// What a test types.
import ../hearing { Verdict }

pub const up = "\x1b[A"
pub const down = "\x1b[B"
pub const right = "\x1b[C"
pub const left = "\x1b[D"
pub const page_up = "\x1b[5~"
pub const page_down = "\x1b[6~"
pub const escape = "\x1b"

// `choice` is a writer's number, or t.
fn choose_and_confirm(choice: Str) -> Text { "v{choice}y" }

// Gives this verdict, and stays on its tally.
pub fn verdict_keys(verdict: Verdict) -> Text {
  choose_and_confirm(if verdict is :name(seat) { "{seat + 1}" } else { "t" })
}

// Gives a verdict for each of `choices`, such as "32t", and goes on after each.
pub fn judge_notes(choices: Str) -> Text {
  choices.char_list().map(choice => choose_and_confirm("{choice}") + "n").join("")
}

pub fn decline_notes(count: Size) -> Text { judge_notes("t".repeat(count)) }

// Plays a whole case, and ends on its summary.
pub const decline_all = decline_notes(8)
