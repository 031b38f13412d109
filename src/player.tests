// Plays the game a line at a time, for the tests of several modules.
import random
import ./game { Game }
import ./grid { Spot, all_spots }
import ./session { respond }
import ./story

// Returns the reply to any line but `quit`. The status line that ends it is checked and left off.
pub fn say(edit game: Game, line: Str) -> Text {
  var reply = respond(edit game, line)
  expect reply.is_last == game.is_over()
  if not reply.is_last { expect reply.lines.pop() == story.status(game) }
  reply.lines.join("\n")
}

// Starts a game in this town, and plays these lines.
pub fn game_after(number: u32, input: [Str]) -> Game {
  var game = Game(number)
  for line in input { _ = say(edit game, line) }
  game
}

pub data Order { verb: Text, spot: Spot }

pub fn Order.line(self) -> Text { "{@verb} {@spot}" }

// Gives each of these verbs a drawn lot. Some will be refused, as a player's orders are.
pub fn drawn_orders(edit rng: random.Rng, verbs: Str) -> List<Order> {
  verbs.words().map(verb => Order { verb, spot: all_spots[rng.below(all_spots.size)] })
}

// One season's orders, in which the verbs are drawn too.
pub fn mixed_orders(edit rng: random.Rng) -> List<Order> {
  verbs = "hole seal pump drain widen open repay".words().list()
  mix = List.filled_by(6, _ => verbs[rng.below(verbs.size)]).join(" ")
  drawn_orders(edit rng, mix)
}
