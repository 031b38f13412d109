// Decides how each household would vote, now or with one more lot opened, and counts the poll.
import ./game { Game }
import ./grid { Spot }
import ./refusals { Refusal }
import ./works { obstacle }

pub type Side = in_favor | against | absent

pub table Vote  | side: Side | label: Str {
  freed_stream  | :in_favor  | "for: freed the stream"
  lost_to_ditch | :against   | "against: lost to a ditch"
  fearful       | :against   | "against: fears being next"
  worse_off     | :against   | "against: worse off"
  stays_home    | :absent    | "stays home"
  better_off    | :in_favor  | "for: better off"
  still_waiting | :against   | "against: still waiting"
}

fn is_lost_to_ditch(game: Game, spot: Spot) -> Bool {
  lot = game.town.at(spot)
  game.is_household(spot) and lot.use == :channel and lot.soil != :gravel
}

// The seven rules in NOTES.md, in their order. They're written out apart from `vote_of`, so that a
// slip in either one is caught.
spec fn vote_by_rule(game: Game, spot: Spot) -> Vote {
  lot = game.town.at(spot)
  ledger = game.ledger(spot)
  loss = ledger.damage - ledger.repaid
  is_beside_ditch = any near: Spot {
    (near.column - spot.column).abs() + (near.row - spot.row).abs() == 1
      and game.is_household(near)
      and game.town.at(near).use == :channel
      and game.town.at(near).soil is :silt | :clay
  }

  if lot.use == :channel and lot.soil == :gravel { return :freed_stream }
  if lot.use == :channel { return :lost_to_ditch }
  if is_beside_ditch { return :fearful }
  if loss > ledger.no_work_damage { return :worse_off }
  if ledger.no_work_damage == 0 { return :stays_home }
  if 2 * loss <= ledger.no_work_damage { :better_off } else { :still_waiting }
}

pub fn vote_of(game: Game, household: Spot) -> Vote {
  claim result == vote_by_rule(game, household)

  lot = game.town.at(household)
  if lot.use == :channel {
    return if lot.soil == :gravel { :freed_stream } else { :lost_to_ditch }
  }

  if household.neighbors().any(near => is_lost_to_ditch(game, near)) { return :fearful }
  ledger = game.ledger(household)
  if ledger.loss() > ledger.no_work_damage { return :worse_off }
  if ledger.no_work_damage == 0 { return :stays_home }
  if ledger.loss() <= ledger.no_work_damage / 2 { :better_off } else { :still_waiting }
}

// Whatever the rules say, nobody votes against a chief who has cost them nothing and razed nothing
// near them, and nobody who's left in a worse state than with no chief votes in favor.
pub proof fn votes_are_fair(game: Game, spot: Spot) {
  require game.town.at(spot).use != :channel

  spec ledger = game.ledger(spot)
  spec side = vote_of(game, spot).side
  claim if ledger.repaid == ledger.damage
      and spot.neighbors().all(near => game.town.at(near).use != :channel) {
    side != :against
  }

  claim if ledger.damage - ledger.repaid > ledger.no_work_damage { side == :against }
}

pub data Poll { in_favor: Size, against: Size, absent: Size }

pub fn Poll.new(game: Game) -> Poll {
  spec households = game.households()
  claim result.in_favor + result.against + result.absent == households.size
  claim result.in_favor
    == households.count(spot => vote_by_rule(game, spot) is :freed_stream | :better_off)
  claim result.absent == households.count(spot => vote_by_rule(game, spot) == :stays_home)

  sides = game.households().map(spot => vote_of(game, spot).side)
  Poll {
    in_favor: sides.count(side => side == :in_favor),
    against: sides.count(side => side == :against),
    absent: sides.count(side => side == :absent),
  }
}

pub fn Poll.is_won(self) -> Bool {
  // It takes two thirds of those who vote.
  claim result == (3 * @in_favor >= 2 * (@in_favor + @against))

  @in_favor >= 2 * @against
}

pub data Canvass {
  poll: Poll,
  changes: List<(Spot, Vote)>,  // each household whose vote would change, with its new one
}

pub fn changed_votes(before: Game, after: Game) -> List<(Spot, Vote)> {
  changed = before.households().filter(each => vote_of(after, each) != vote_of(before, each))
  changed.map(each => (each, vote_of(after, each)))
}

// How the town would vote if this lot were opened now, whatever that costs.
pub fn canvass(game: Game, spot: Spot) -> Canvass {
  // Money makes no difference. Only an open lot, or a household with no test hole, is refused.
  spec lot = game.town.at(spot)
  claim succeeds == (lot.use != :channel and (lot.has_hole or not game.is_household(spot)))

  if obstacle(game.town, :open, spot) is some(reason) { fail Refusal.blocked(reason) }

  // A bought household votes by the soil under it, so its poll would be a free test hole.
  if game.is_household(spot) and game.town.at(spot).known_soil() is none {
    fail Refusal.soil_unknown
  }

  opened = game.with_lot_opened(spot)
  Canvass { poll: Poll(opened), changes: changed_votes(game, opened) }
}

// A canvass gives just the poll and the changed votes that a real order to open the lot brings. The
// changes are written out apart from `changed_votes`, so that a slip in either one is caught.
pub proof fn canvass_comes_true(game: Game, spot: Spot) {
  claim if canvass(game, spot) returns foretold and after_opening(game, spot) returns after {
    foretold.poll == Poll(after)
      and foretold.changes
        == game.households()
          .filter(each => vote_of(after, each) != vote_of(game, each))
          .map(each => (each, vote_of(after, each)))
  }
}

// Only that proof uses this, since a claim can't make a call that edits the game.
fn after_opening(game: Game, spot: Spot) -> Game {
  var after = copy game
  after.order(:open, spot)
  after
}
