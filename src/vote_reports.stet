// Words how the town would vote: the poll, and the replies to `voters` and `canvass`.
import ./game { Game }
import ./grid { Spot }
import ./money { dollars }
import ./refusals { refusal_line }
import ./votes { Poll, canvass, vote_of }

fn tally(poll: Poll) -> Text {
  "{poll.in_favor} for you, {poll.against} against, {poll.absent} staying home"
}

pub fn poll_line(poll: Poll) -> Text { "Poll: {tally(poll)}." }

fn household_columns(game: Game, spot: Spot) -> Text {
  "  {spot} {game.town.at(spot).name.pad_end(20)}"
}

pub fn voter_line(game: Game, spot: Spot) -> Text {
  household = household_columns(game, spot)
  label = vote_of(game, spot).label
  if game.town.at(spot).use == :channel { return household + label }
  ledger = game.ledger(spot)
  household
    + label.pad_end(26)
    + dollars(ledger.loss()).pad_start(10)
    + dollars(ledger.no_work_damage).pad_start(10)
}

pub spec fn lists_all_votes(lines: [Text], game: Game) -> Bool {
  every spot: Spot {
    if game.is_household(spot) and vote_of(game, spot) != :stays_home {
      lines.has(voter_line(game, spot))
    }
  }
}

pub fn voter_report(game: Game) -> List<Text> {
  voters = game.households().filter(spot => vote_of(game, spot) != :stays_home)
  var lines = voters.map(spot => voter_line(game, spot))
  if not lines.is_empty() {
    lines.insert(0, "     Household           Vote                            Loss   No work")
  }

  lines + [poll_line(Poll(game))]
}

pub fn canvass_report(game: Game, spot: Spot) -> List<Text> {
  outcome = canvass(game, spot) catch refusal { return [refusal_line(spot, refusal, game.money)] }
  ["{spot}: Opening it would leave {tally(outcome.poll)}."]
    + outcome.changes.map(((household, vote)) => household_columns(game, household) + vote.label)
}
