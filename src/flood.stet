// Records what one storm did to one version of the town, and puts a price on it.
import ./grid { Spot, all_spots, is_listed }
import ./money { Dollars }
import ./storm { Watermarks, run_season }
import ./town { Town, Use }
import ./water { Basin, centimeter }
import ./weather { Storm }

// A cellar with less than this is only damp, and a street with less is still open.
const wet_cellar = 2
const closed_street = 10

// Where one season's rain went, in liters. `stored` is negative if the town dried out.
pub data Account { rain: Int, stored: Int, evaporated: Int, carried_out: Int }

pub data Flood { storm: Storm, town: Town, marks: Watermarks, account: Account }

pub fn Flood.new(edit water: Basin, town: Town, storm: Storm) -> Flood {
  claim result.account.rain == storm.millimeters * 140_000
  claim water.rained == old water.rained + result.account.rain
  claim result.account.rain
    == result.account.stored + result.account.evaporated + result.account.carried_out

  // Each part of the account is what really happened to the water.
  claim water.evaporated == old water.evaporated + result.account.evaporated
  claim water.carried_out == old water.carried_out + result.account.carried_out
  claim result.town == town and result.storm == storm

  // The season is run once, on this water, town and storm, and its marks are kept as they are.
  claim run_season.calls.size == 1
  claim before run_season(_, run_town, run_storm) { run_town == town and run_storm == storm }
  claim run_season returned result.marks

  before = copy water
  marks = run_season(edit water, town, storm)
  account = Account {
    rain: water.rained - before.rained,
    stored: water.stored() - before.stored(),
    evaporated: water.evaporated - before.evaporated,
    carried_out: water.carried_out - before.carried_out,
  }

  Flood { storm, town, marks, account }
}

// Rounds micrometers to the nearest centimeter.
pub fn centimeters(length: Int) -> Int {
  claim (result * 10_000 - length).abs() <= 5000

  (length + centimeter / 2).floor_div(centimeter)
}

table cost(use: Use, depth: Int) -> Dollars {
  :home   | wet_cellar..    => 1000 + 150 * depth
  :shop   | wet_cellar..    => 2000 + 250 * depth
  :street | closed_street.. => 100 * depth
  _       | _               => 0
}

pub fn Flood.surface_depth(self, spot: Spot) -> Int { centimeters(@marks.peak(:surface, spot)) }

// The high-water mark that counts for this lot, in centimeters: in its cellar if it has one.
pub fn Flood.depth_at(self, spot: Spot) -> Int {
  if not @town.at(spot).has_cellar() { return @surface_depth(spot) }
  centimeters(@marks.peak(:cellar, spot))
}

// The rule in NOTES.md, for a high-water mark in micrometers. It shares nothing with the code.
pub spec fn damage_by_rule(use: Use, mark: Int) -> Int {
  depth = (mark + 5000).floor_div(10_000)
  match use {
    :home if depth >= 2 => 1000 + 150 * depth
    :shop if depth >= 2 => 2000 + 250 * depth
    :street if depth >= 10 => 100 * depth
    else => 0
  }
}

pub fn Flood.damage_at(self, spot: Spot) -> Dollars {
  spec use = @town.at(spot).use
  claim result
    == damage_by_rule(use, @marks.peak(if use is :home | :shop { :cellar } else { :surface }, spot))

  cost(@town.at(spot).use, @depth_at(spot))
}

// Each lot's damage, in the order of `all_spots`.
pub fn Flood.damage_by_lot(self) -> List<Dollars> { all_spots.map(spot => @damage_at(spot)) }

pub fn Flood.damage(self) -> Dollars {
  claim if @damage_by_lot() returns costs { result == costs.sum() }

  all_spots.sum(spot => @damage_at(spot))
}

// The lots that were damaged, worst first.
pub fn Flood.victims(self) -> List<Spot> {
  claim result.size <= 70
  claim every spot: Spot { result.has(spot) == (@damage_at(spot) > 0) } by { is_listed(spot) }

  all_spots.filter(spot => @damage_at(spot) > 0).sorted_by(spot => -@damage_at(spot))
}

// Deeper water never costs less.
pub proof fn deeper_is_worse(use: Use, shallow: Int, deep: Int) {
  require shallow <= deep
  claim damage_by_rule(use, shallow) <= damage_by_rule(use, deep)
}

test cost {
  :home, 1    => 0
  :home, 2    => 1300
  :shop, 10   => 4500
  :street, 9  => 0
  :street, 20 => 2000
  :yard, 90   => 0
}
