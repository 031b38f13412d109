// Words what happened in a storm, how the town would vote, and what's known about a lot.
import ./flood { Account, Flood, centimeters }
import ./game { Game }
import ./grid { Spot, all_spots }
import ./money { dollars }
import ./plumbing { Layer }
import ./refusals { refusal_line }
import ./town { Soil, main_street_row }
import ./votes { Poll, canvass, vote_of }
import ./works { Job, obstacle, price }

const backed_up_pipe = 70  // centimeters of water, which is enough to reach the lowest cellars
const noticeable = 2       // centimeters

fn spot_list(spots: [Spot]) -> Text { spots.map(spot => "{spot}").join(" ") }

table way_in(source: Layer?) -> Str {
  some(:ground)  => "through the walls"
  some(:pipe)    => "up the floor drain"
  some(:surface) => "down the steps"
  else           => "left from before"
}

fn damage_line(flood: Flood, spot: Spot) -> Text {
  lot = flood.town.at(spot)
  source = flood.marks.main_source(spot)
  how: Str = if not lot.has_cellar() {
    "over the road"
  } else if lot.is_sealed and source == :ground {
    "over the seal"
  } else {
    way_in(source)
  }

  depth = "{flood.depth_at(spot)}".pad_start(3)
  "  {spot} {lot.name.pad_end(20)}{depth} cm {how.pad_end(19)}{dollars(flood.damage_at(spot)).pad_start(8)}"
}

pub spec fn lists_all_damage(lines: [Text], flood: Flood) -> Bool {
  every spot: Spot {
    if flood.damage_at(spot) > 0 { lines.has(damage_line(flood, spot)) }
  }
}

// Lists at most `most` of the damaged lots, worst first.
pub fn damage_report(flood: Flood, most: Size) -> List<Text> {
  claim if most >= 70 { lists_all_damage(result, flood) }

  victims = flood.victims()
  if victims.is_empty() { return ["No damage. Not one cellar is wet."] }
  var lines: List<Text> = [
    "Damage: {dollars(flood.damage())} on {victims.size.with_noun("lot", "lots")}.",
  ]

  lines += victims.first_items(most).map(spot => damage_line(flood, spot))
  if victims.size > most {
    lines.push("  and {victims.size - most} more. `report` lists them all.")
  }

  lines
}

// A shop's floor drain runs to Main Street's sewer, unless its lot has a drain of its own.
fn took_sewer_water(flood: Flood, spot: Spot) -> Bool {
  lot = flood.town.at(spot)
  lot.use == :shop and lot.drain is none and flood.marks.main_source(spot) == :pipe
}

// Names the narrow pipe that backed up, or else counts the shops that the sewer flooded. Only Main
// Street's lengths are named. The side streets fill up behind those, and widening a side street
// wouldn't help.
pub fn pipe_report(flood: Flood) -> List<Text> {
  // The sewer never damages a shop without a word, and never gets more than one line.
  claim result.size <= 1
  claim every spot: Spot {
    lot = flood.town.at(spot)
    if lot.use == :shop and lot.drain is none and flood.damage_at(spot) > 0 {
      if flood.marks.main_source(spot) == :pipe { result.size == 1 }
    }
  }

  full = all_spots
    .filter(spot => spot.row == main_street_row and flood.town.at(spot).drain == :narrow)
    .filter(spot => centimeters(flood.marks.peak(:pipe, spot)) >= backed_up_pipe)
  if not full.is_empty() {
    return ["The Main Street sewer backed up behind narrow pipe at {spot_list(full)}."]
  }

  shops = flood.victims().count(spot => took_sewer_water(flood, spot))
  if shops == 0 { return [] }
  ["The Main Street sewer backed up into {shops.with_noun("shop", "shops")}."]
}

pub fn rain_account(account: Account) -> List<Text> {
  stored = account.stored.abs().with_commas()
  [
    "Of {account.rain.with_commas()} liters of rain, {account.carried_out.with_commas()} were "
      + "carried out of town,",
    "{account.evaporated.with_commas()} evaporated, and "
      + if account.stored >= 0 {
        "{stored} are stored in the valley."
      } else {
        "the valley gave up {stored} that it had stored."
      },
  ]
}

table savings(amount: Int) -> Text {
  0    => "This season's work made no difference to this storm's damage."
  1..  => "This season's work saved {dollars(amount)} in this storm."
  else => "This season's work made this storm {dollars(-amount)} worse."
}

// Shows where a season's work sent the water, against the same storm without that work.
pub fn side_effects(with_work: Flood, without: Flood) -> List<Text> {
  changes = all_spots
    .filter(spot => with_work.town.at(spot).has_cellar())
    .map(spot => (spot, with_work.depth_at(spot) - without.depth_at(spot)))
  drier = changes.filter(((_, change)) => change <= -noticeable).sorted_by(((_, change)) => change)
  wetter = changes.filter(((_, change)) => change >= noticeable).sorted_by(((_, change)) => -change)
  var lines = List.filled(1, savings(without.damage() - with_work.damage()))
  for (word, group) in [("drier", drier), ("WETTER", wetter)] {
    for (spot, _) in group.first_items(3) {
      name = with_work.town.at(spot).name.pad_end(20)
      depth = "{with_work.depth_at(spot)}".pad_start(3)
      lines.push("  {spot} {name}{depth} cm instead of {without.depth_at(spot)}: {word}")
    }

    if group.size > 3 {
      lines.push("  and {group.size - 3} more that got {word.lower_ascii()}")
    }
  }

  lines
}

fn tally(poll: Poll) -> Text {
  "{poll.in_favor} for you, {poll.against} against, {poll.absent} staying home"
}

pub fn poll_line(poll: Poll) -> Text { "Poll: {tally(poll)}." }

fn household_columns(game: Game, spot: Spot) -> Text {
  "  {spot} {game.town.at(spot).name.pad_end(20)}"
}

pub fn voter_line(game: Game, spot: Spot) -> Text {
  household = household_columns(game, spot)
  label = vote_of(game, spot).label
  if game.town.at(spot).use == :channel { return household + label }
  ledger = game.ledger(spot)
  household
    + label.pad_end(26)
    + dollars(ledger.loss()).pad_start(10)
    + dollars(ledger.yardstick).pad_start(10)
}

pub spec fn lists_all_votes(lines: [Text], game: Game) -> Bool {
  every spot: Spot {
    if game.is_household(spot) and vote_of(game, spot) != :stays_home {
      lines.has(voter_line(game, spot))
    }
  }
}

pub fn voter_report(game: Game) -> List<Text> {
  voters = game.households().filter(spot => vote_of(game, spot) != :stays_home)
  var lines = voters.map(spot => voter_line(game, spot))
  if not lines.is_empty() {
    lines.insert(0, "     Household           Vote                            Loss   No work")
  }

  lines + [poll_line(Poll(game))]
}

pub fn canvass_report(game: Game, spot: Spot) -> List<Text> {
  outcome = canvass(game, spot) catch refusal { return [refusal_line(spot, refusal, game.money)] }
  ["{spot}: Opening it would leave {tally(outcome.poll)}."]
    + outcome.changes.map(((household, vote)) => household_columns(game, household) + vote.label)
}

pub table soil_finding(soil: Soil) -> Str {
  :gravel => "River gravel! This is the old bed."
  :silt   => "Flood silt. The old bed is on a lot next door."
  :clay   => "Plain clay. The old bed isn't here or next door."
}

fn below_surface(down: Int) -> Text {
  if down >= 0 { "{down} cm down" } else { "{-down} cm above ground" }
}

spec fn level_words(down: Int) -> [u8] {
  if down >= 0 {
    signed_decimal(down) + " cm down"
  } else {
    signed_decimal(-down) + " cm above ground"
  }
}

// Says that the words give what the lot's test hole has measured, and nothing more. A hole can't
// tell when its high came, or why: it may be just where the season began.
pub spec fn tells_measures(words: [u8], game: Game, spot: Spot) -> Bool {
  down = game.read_hole(spot) else return false
  level = "Water stands " + level_words(down) + "."
  high = game.read_hole_crest(spot) else return words == level
  words == level + " Last season's high was " + level_words(high) + "."
}

// Returns none if the lot has no test hole.
pub fn hole_reading(game: Game, spot: Spot) -> Text? {
  claim (result is not none) == game.town.at(spot).has_hole
  claim if result is some(words) { tells_measures(words, game, spot) }

  now = "Water stands {below_surface(try game.read_hole(spot))}"
  crest = game.read_hole_crest(spot) else return "{now}."
  "{now}. Last season's high was {below_surface(crest)}."
}

pub fn hole_report(game: Game) -> List<Text> {
  lines = all_spots.filter_map(spot => {
    reading = try hole_reading(game, spot)
    "{spot} {game.town.at(spot).soil.name.pad_end(6)} {reading}"
  })

  if lines.is_empty() { ["You haven't dug any test holes. Try `hole J4`."] } else { lines }
}

pub fn lot_report(game: Game, spot: Spot) -> List<Text> {
  lot = game.town.at(spot)
  what = if lot.use == :channel { "open channel, where there was {lot.name}" } else { lot.name }
  var lines: List<Text> = ["{spot}: {what}, {centimeters(lot.height)} cm above the river."]
  if lot.has_cellar() {
    seal = if lot.is_sealed { " It's sealed." } else { "" }
    pump = if lot.has_pump { " It has a pump." } else { "" }
    lines.push("  The cellar is {centimeters(lot.height - lot.cellar_floor)} cm deep.{seal}{pump}")
  }

  if lot.drain is some(pipe) { lines.push("  A {pipe.name} drain runs here.") }
  lines.push("  " + (lot.known_soil().map(soil => soil_finding(soil)) else "Nobody has dug here."))
  if hole_reading(game, spot) is some(reading) { lines.push("  {reading}") }
  if game.latest.damage_at(spot) > 0 {
    lines.push("  The last storm left {game.latest.depth_at(spot)} cm of water here.")
  }

  jobs = Job.all.filter(job => obstacle(game.town, job, spot) is none)
  offers = jobs.map(job => "{job.name} {dollars(price(job, lot.use))}")
  if not offers.is_empty() { lines.push("  Possible: {offers.join(", ")}") }
  owed = game.amount_owed(spot)
  if owed > 0 { lines.push("  `repay` would cost {dollars(owed)}.") }
  lines
}
