// Words what a storm did: its damage, the sewer, where its rain went, and what the work changed.
import ./flood { Account, Flood, centimeters }
import ./grid { Spot, all_spots }
import ./money { dollars }
import ./plumbing { Layer }
import ./town { main_street_row }

const worst_lots_shown = 5
const backed_up_pipe = 70  // centimeters of water, which is enough to reach the lowest cellars
const noticeable = 2       // centimeters

fn spot_list(spots: [Spot]) -> Text { spots.map(spot => "{spot}").join(" ") }

table way_in(source: Layer?) -> Str {
  some(:ground)  => "through the walls"
  some(:pipe)    => "up the floor drain"
  some(:surface) => "down the steps"
  else           => "left from before"
}

fn damage_line(flood: Flood, spot: Spot) -> Text {
  lot = flood.town.at(spot)
  source = flood.marks.main_source(spot)
  how: Str = if not lot.has_cellar() {
    "over the road"
  } else if lot.is_sealed and source == :ground {
    "over the seal"
  } else {
    way_in(source)
  }

  depth = "{flood.depth_at(spot)}".pad_start(3)
  "  {spot} {lot.name.pad_end(20)}{depth} cm {how.pad_end(19)}{dollars(flood.damage_at(spot)).pad_start(8)}"
}

pub spec fn lists_all_damage(lines: [Text], flood: Flood) -> Bool {
  every spot: Spot {
    if flood.damage_at(spot) > 0 { lines.has(damage_line(flood, spot)) }
  }
}

// How many of the damaged lots a report lists.
pub type Listing = worst_lots | every_lot

// The total, and then the damaged lots, worst first.
fn damage_lines(flood: Flood, listing: Listing) -> List<Text> {
  claim if listing == :every_lot { lists_all_damage(result, flood) }

  victims = flood.victims()
  if victims.is_empty() { return ["No damage. Not one cellar is wet."] }
  var lines: List<Text> = [
    "Damage: {dollars(flood.damage())} on {victims.size.with_noun("lot", "lots")}.",
  ]

  shown = match listing {
    :worst_lots => victims.first_items(worst_lots_shown)
    :every_lot => victims[..]
  }

  lines += shown.map(spot => damage_line(flood, spot))
  if victims.size > shown.size {
    lines.push("  and {victims.size - shown.size} more. `report` lists them all.")
  }

  lines
}

// A shop's floor drain runs to Main Street's sewer, unless its lot has a drain of its own.
fn took_sewer_water(flood: Flood, spot: Spot) -> Bool {
  lot = flood.town.at(spot)
  lot.use == :shop and lot.drain is none and flood.marks.main_source(spot) == :pipe
}

// Names the narrow pipe that backed up, or else counts the shops that the sewer flooded. Only Main
// Street's lengths are named. The side streets fill up behind those, and widening a side street
// wouldn't help.
fn sewer_line(flood: Flood) -> Text? {
  // The sewer never damages a shop without a word.
  claim every spot: Spot {
    lot = flood.town.at(spot)
    if lot.use == :shop and lot.drain is none and flood.damage_at(spot) > 0 {
      if flood.marks.main_source(spot) == :pipe { result is not none }
    }
  }

  full = all_spots
    .filter(spot => spot.row == main_street_row and flood.town.at(spot).drain == :narrow)
    .filter(spot => centimeters(flood.marks.peak(:pipe, spot)) >= backed_up_pipe)
  if not full.is_empty() {
    return "The Main Street sewer backed up behind narrow pipe at {spot_list(full)}."
  }

  shops = flood.victims().count(spot => took_sewer_water(flood, spot))
  if shops == 0 { return none }
  "The Main Street sewer backed up into {shops.with_noun("shop", "shops")}."
}

// The damage, followed by the sewer's line if there is one.
pub fn damage_report(flood: Flood, listing: Listing) -> List<Text> {
  claim if listing == :every_lot { lists_all_damage(result, flood) }
  claim if sewer_line(flood) is some(line) { result.last() == line }

  var lines = damage_lines(flood, listing)
  if sewer_line(flood) is some(line) { lines.push(line) }
  lines
}

pub fn rain_account(account: Account) -> List<Text> {
  stored = account.stored.abs().with_commas()
  [
    "Of {account.rain.with_commas()} liters of rain, {account.carried_out.with_commas()} were "
      + "carried out of town,",
    "{account.evaporated.with_commas()} evaporated, and "
      + if account.stored >= 0 {
        "{stored} are stored in the valley."
      } else {
        "the valley gave up {stored} that it had stored."
      },
  ]
}

table savings(amount: Int) -> Text {
  0    => "This season's work made no difference to this storm's damage."
  1..  => "This season's work saved {dollars(amount)} in this storm."
  else => "This season's work made this storm {dollars(-amount)} worse."
}

// Shows where a season's work sent the water, against the same storm without that work.
pub fn side_effects(with_work: Flood, without: Flood) -> List<Text> {
  changes = all_spots
    .filter(spot => with_work.town.at(spot).has_cellar())
    .map(spot => (spot, with_work.depth_at(spot) - without.depth_at(spot)))
  drier = changes.filter(((_, change)) => change <= -noticeable).sorted_by(((_, change)) => change)
  wetter = changes.filter(((_, change)) => change >= noticeable).sorted_by(((_, change)) => -change)
  var lines = List.filled(1, savings(without.damage() - with_work.damage()))
  for (word, group) in [("drier", drier), ("WETTER", wetter)] {
    for (spot, _) in group.first_items(3) {
      name = with_work.town.at(spot).name.pad_end(20)
      depth = "{with_work.depth_at(spot)}".pad_start(3)
      lines.push("  {spot} {name}{depth} cm instead of {without.depth_at(spot)}: {word}")
    }

    if group.size > 3 {
      lines.push("  and {group.size - 3} more that got {word.lower_ascii()}")
    }
  }

  lines
}
