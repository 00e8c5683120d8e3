// What the player is looking at, and what they can do. The rules of the game are in hearing.stet.
import ./casefile { Case, CaseNumber }
import ./habits { Seat }
import ./hearing { Hearing }

// What's shown below the note.
pub type Page = briefing | letters(Seat)

pub data App { hearing: Hearing, page: Page = :briefing }

pub fn App.new(number: CaseNumber) -> App { App { hearing: Hearing(Case(number)) } }
