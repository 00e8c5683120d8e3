// Plays a whole case to its summary in the built program. What it looks for is the same in every
// case.
import ./game { Game }

fn main() {
  var game = Game.start(80, 24)
  game.press("", "Who wrote this note? (1 of 8)")
  game.press("1", "Letter 1 of 3")
  game.press("/whilst\r", "A small habit")
  for note in 1..=8 {
    game.press("vty", "wrote it")
    game.press("n", if note < 8 { "({note + 1} of 8)" } else { "Case closed" })
  }

  game.press("n", "Start a new case?")
  game.press("n", "n new case")
  game.quit()
}
