// Words what's known about a lot: a test hole's reading, and the replies to `holes` and `look`.
import ./flood { centimeters }
import ./game { Game }
import ./grid { Spot, all_spots }
import ./money { dollars }
import ./town { Soil }
import ./works { Job, obstacle, price }

pub table soil_finding(soil: Soil) -> Str {
  :gravel => "River gravel! This is the old bed."
  :silt   => "Flood silt. The old bed is on a lot next door."
  :clay   => "Plain clay. The old bed isn't here or next door."
}

fn below_surface(down: Int) -> Text {
  if down >= 0 { "{down} cm down" } else { "{-down} cm above ground" }
}

spec fn level_words(down: Int) -> [u8] {
  if down >= 0 {
    signed_decimal(down) + " cm down"
  } else {
    signed_decimal(-down) + " cm above ground"
  }
}

// Says that the words give what the lot's test hole has measured, and nothing more. A hole can't
// tell when its high came, or why: it may be just where the season began.
pub spec fn tells_measures(words: [u8], game: Game, spot: Spot) -> Bool {
  down = game.read_hole(spot) else return false
  level = "Water stands " + level_words(down) + "."
  high = game.read_hole_high(spot) else return words == level
  words == level + " Last season's high was " + level_words(high) + "."
}

// Returns none if the lot has no test hole.
pub fn hole_reading(game: Game, spot: Spot) -> Text? {
  claim (result is not none) == game.town.at(spot).has_hole
  claim if result is some(words) { tells_measures(words, game, spot) }

  now = "Water stands {below_surface(try game.read_hole(spot))}"
  high = game.read_hole_high(spot) else return "{now}."
  "{now}. Last season's high was {below_surface(high)}."
}

pub fn hole_report(game: Game) -> List<Text> {
  lines = all_spots.filter_map(spot => {
    reading = try hole_reading(game, spot)
    "{spot} {game.town.at(spot).soil.name.pad_end(6)} {reading}"
  })

  if lines.is_empty() { ["You haven't dug any test holes. Try `hole J4`."] } else { lines }
}

pub fn lot_report(game: Game, spot: Spot) -> List<Text> {
  lot = game.town.at(spot)
  what = if lot.use == :channel { "open channel, where there was {lot.name}" } else { lot.name }
  var lines: List<Text> = ["{spot}: {what}, {centimeters(lot.height)} cm above the river."]
  if lot.has_cellar() {
    seal = if lot.is_sealed { " It's sealed." } else { "" }
    pump = if lot.has_pump { " It has a pump." } else { "" }
    lines.push("  The cellar is {centimeters(lot.height - lot.cellar_floor)} cm deep.{seal}{pump}")
  }

  if lot.drain is some(pipe) { lines.push("  A {pipe.name} drain runs here.") }
  lines.push("  " + (lot.known_soil().map(soil => soil_finding(soil)) else "Nobody has dug here."))
  if hole_reading(game, spot) is some(reading) { lines.push("  {reading}") }
  if game.latest.damage_at(spot) > 0 {
    lines.push("  The last storm left {game.latest.depth_at(spot)} cm of water here.")
  }

  jobs = Job.all.filter(job => obstacle(game.town, job, spot) is none)
  offers = jobs.map(job => "{job.name} {dollars(price(job, lot.use))}")
  if not offers.is_empty() { lines.push("  Possible: {offers.join(", ")}") }
  owed = game.amount_owed(spot)
  if owed > 0 { lines.push("  `repay` would cost {dollars(owed)}.") }
  lines
}
