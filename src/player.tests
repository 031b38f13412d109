// Plays the game a line at a time, for the tests of several modules.
import ./game { Game }
import ./session { respond }
import ./story

// Returns the reply to any line but `quit`. The status line that ends it is checked and left off.
pub fn say(edit game: Game, line: Str) -> Text {
  var reply = respond(edit game, line)
  expect reply.is_last == game.is_over()
  if not reply.is_last { expect reply.lines.pop() == story.status(game) }
  reply.lines.join("\n")
}

// Starts a game in this town, and plays these lines.
pub fn game_after(number: u32, input: [Str]) -> Game {
  var game = Game(number)
  for line in input { _ = say(edit game, line) }
  game
}
