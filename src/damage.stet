// Puts a price on what a storm did.
import ./grid { Spot, all_spots }
import ./storm { Watermarks }
import ./town { Town, Use }
import ./water { centimeter }
import ./works { Dollars }

// A cellar with less than this is only damp, and a street with less is still open.
const wet_cellar = 2
const closed_street = 15

// Rounds micrometers to the nearest centimeter.
pub fn centimeters(length: Int) -> Int {
  claim (result * 10_000 - length).abs() <= 5000

  (length + centimeter / 2).floor_div(centimeter)
}

table cost(use: Use, depth: Int) -> Dollars {
  :home   | wet_cellar..    => 1000 + 150 * depth
  :shop   | wet_cellar..    => 2000 + 250 * depth
  :street | closed_street.. => 150 * depth
  _       | _               => 0
}

// The high-water mark that counts for this lot, in centimeters: in its cellar if it has one.
pub fn flood_depth(town: Town, marks: Watermarks, spot: Spot) -> Int {
  centimeters(marks.peak(if town.at(spot).has_cellar() { :cellar } else { :surface }, spot))
}

pub fn damage_at(town: Town, marks: Watermarks, spot: Spot) -> Dollars {
  cost(town.at(spot).use, flood_depth(town, marks, spot))
}

pub fn total_damage(town: Town, marks: Watermarks) -> Dollars {
  all_spots.sum(spot => damage_at(town, marks, spot))
}

// Deeper water never costs less.
pub proof fn deeper_is_worse(use: Use, shallow: Int, deep: Int) {
  require shallow <= deep
  claim cost(use, shallow) <= cost(use, deep)
}

test cost {
  :home, 1    => 0
  :home, 2    => 1300
  :shop, 10   => 4500
  :street, 14 => 0
  :street, 20 => 3000
  :yard, 90   => 0
}
