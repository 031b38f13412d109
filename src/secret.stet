// Proves that `look`, `voters` and `canvass` don't give away the old bed. None of this runs.
//
// Each proof takes two games that differ underground, and shows that the command prints the same in
// both. So its reply can't tell a player which of the two they're in. The flooding is the same in
// both, since that's the clue that the player is meant to have.
//
// maps.stet proves the same of each lot's cell on the town map. The other commands are only tested,
// in game.tests, which alone can swap the bed under a game.
import ./game { Game }
import ./grid { Spot }
import ./lot_reports { lot_report }
import ./town { Lot, Town }
import ./vote_reports { canvass_report, voter_line, voter_report }
import ./votes { Poll, canvass, changed_votes, vote_of }

// The towns may differ in their beds and in any lot's soil, but in nothing else.
pub spec fn look_alike(town: Town, twin: Town) -> Bool {
  every at, lot in town.lots { twin.lots[at] == Lot { ..lot, soil: twin.lots[at].soil } }
}

// Twins look alike, and have the same households with the same ledgers. Their soil has to match
// only where a lot is open. All else may differ, including the money.
pub spec fn are_twins(game: Game, twin: Game) -> Bool {
  look_alike(game.town, twin.town)
    and game.ledgers == twin.ledgers
    and (every spot: Spot { game.is_household(spot) == twin.is_household(spot) })
    and every at, lot in game.town.lots {
      if lot.use == :channel { twin.town.lots[at].soil == lot.soil }
    }
}

// What `look` says of a lot that nobody has dug doesn't depend on any lot's soil, even an open
// one's.
pub proof fn look_keeps_the_secret(game: Game, twin: Game, spot: Spot) {
  require not game.town.at(spot).has_hole and game.town.at(spot).use != :channel
  require look_alike(game.town, twin.town) and look_alike(game.latest.town, twin.latest.town)
  require game.latest.marks == twin.latest.marks and game.ledgers == twin.ledgers
  claim lot_report(game, spot) == lot_report(twin, spot)

  prove game.latest.depth_at(spot) == twin.latest.depth_at(spot)
  prove game.latest.damage_at(spot) == twin.latest.damage_at(spot)
}

// Twins vote alike, and `voters` prints the same for both.
pub proof fn voters_keep_the_secret(game: Game, twin: Game) {
  require are_twins(game, twin)
  claim every spot: Spot { vote_of(game, spot) == vote_of(twin, spot) }
  claim Poll(game) == Poll(twin)
  claim voter_report(game) == voter_report(twin)

  // A vote reads the soil only of open lots, so each household has the same vote and the same line.
  prove game.households() == twin.households()
  prove every spot: Spot { vote_of(game, spot) == vote_of(twin, spot) }
  prove every spot: Spot { voter_line(game, spot) == voter_line(twin, spot) }
  prove Poll(game) == Poll(twin)

  // So the same households are listed, in the same words.
  filter_same(
    game.households(),
    spot => vote_of(game, spot) != :stays_home,
    spot => vote_of(twin, spot) != :stays_home,
  )
  spec voters = game.households().filter(spot => vote_of(game, spot) != :stays_home)
  prove voters == twin.households().filter(spot => vote_of(twin, spot) != :stays_home)
  prove voters.map(spot => voter_line(game, spot)) == voters.map(spot => voter_line(twin, spot))
}

// `canvass` prints the same for twins. It may only use the soil that this lot's own hole has shown.
pub proof fn canvass_keeps_the_secret(game: Game, twin: Game, spot: Spot) {
  require are_twins(game, twin)
  require game.town.at(spot).known_soil() == twin.town.at(spot).known_soil()
  claim canvass_report(game, spot) == canvass_report(twin, spot)

  // A household with no test hole is refused in both games. Any other lot has the same canvass.
  if game.town.at(spot).has_hole or not game.is_household(spot) {
    opening_sways_twins_alike(game, twin, spot)
  }

  // The reply is worded from that canvass, and from names that twins share.
  prove if canvass(game, spot) returns ours and canvass(twin, spot) returns theirs {
    ours.changes == theirs.changes
  }
}

proof fn opening_sways_twins_alike(game: Game, twin: Game, spot: Spot) {
  require are_twins(game, twin)
  require game.town.at(spot).soil == twin.town.at(spot).soil or not game.is_household(spot)

  spec opened = game.with_lot_opened(spot)
  spec twin_opened = twin.with_lot_opened(spot)
  claim Poll(opened) == Poll(twin_opened)
  claim changed_votes(game, opened) == changed_votes(twin, twin_opened)

  // The twins vote alike before the lot is opened.
  voters_keep_the_secret(game, twin)

  // They do after it too, since its soil is either the same in both, or under nobody's home or
  // shop.
  prove game.households() == twin.households()
  prove opened.households() == twin_opened.households()
  prove every each in game.households() { vote_of(opened, each) == vote_of(twin_opened, each) }
  prove Poll(opened) == Poll(twin_opened)

  // So the same households change their votes, and in the same way.
  filter_same(
    game.households(),
    each => vote_of(opened, each) != vote_of(game, each),
    each => vote_of(twin_opened, each) != vote_of(twin, each),
  )
  spec changed = game.households().filter(each => vote_of(opened, each) != vote_of(game, each))
  prove changed
    == twin.households().filter(each => vote_of(twin_opened, each) != vote_of(twin, each))
  prove changed.map(each => (each, vote_of(opened, each)))
    == changed.map(each => (each, vote_of(twin_opened, each)))
}
