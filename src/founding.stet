// Makes a town from its number.
import random { Rng }
import ./grid { Column, Row, Spot, all_spots, columns, is_listed, rows }
import ./town { Lot, Soil, Town, Use, main_street_row }
import ./water { centimeter }
import ./works { listed_price }

const mill_lane: Column = 2
const church_street: Column = 6

const families = """
  Abbott Alvarez Baptiste Becker Chen Costa Doyle Dubois Eklund Farouk Fischer Gallo Greene Haddad
  Hale Ito Jansen Kaplan Kim Larsen Lopez Mbeki Moreau Nakamura Novak Okafor Patel Quinn Reyes
  Russo Singh Tran Ueda Varga Walsh Young
  """

const trades = """
  bakery barbershop bookshop butcher cinema diner florist grocery hotel laundry library pharmacy
  tailor tavern theater toyshop
  """

const yards: List<Text> = ["a garden", "a vacant lot", "an orchard", "a paddock", "a playground"]

// The valley falls toward the river. This is the height of Main Street, before any bumps.
pub fn valley_floor(column: Column) -> Int { (320 + 20 * (columns - 1 - column)) * centimeter }

fn is_street(spot: Spot) -> Bool {
  spot.row == main_street_row or spot.column == mill_lane or spot.column == church_street
}

spec fn faces_main_street(spot: Spot) -> Bool {
  not is_street(spot) and (spot.row - main_street_row).abs() == 1
}

// Counts the lots that could hold a shop, which is the dearest kind to buy.
spec fn shop_fronts(bed: [Spot]) -> Int { bed.count(spot => faces_main_street(spot)) }

spec fn side_streets_before(column: Int) -> Int {
  if column > church_street { 2 } else if column > mill_lane { 1 } else { 0 }
}

spec fn is_unbroken(bed: [Spot]) -> Bool {
  every at in 1..bed.size {
    (bed[at].column - bed[at - 1].column).abs() + (bed[at].row - bed[at - 1].row).abs() == 1
  }
}

pub spec fn runs_to_river(bed: [Spot]) -> Bool {
  bed.size > 0 and bed[0].column == 0 and is_unbroken(bed) and bed[bed.size - 1].column == 9
}

// Draws a course from west to east. It never runs along a street, and never bends in two columns
// in a row, so it doesn't touch itself.
fn wander(edit rng: Rng) -> List<Spot> {
  claim runs_to_river(result)
  claim 2 * shop_fronts(result) <= result.size + 6

  var bed = List<Spot>(), row = other_row(edit rng, main_street_row), just_bent = true
  for column in 0..columns {
    invariant 0 <= row < rows and is_unbroken(bed) and (bed.size == 0) == (column == 0)
    invariant if column > 0 {
      bed[0].column == 0 and bed[bed.size - 1].column == column - 1 and bed[bed.size - 1].row == row
    }

    // Within a column, no two shop fronts are side by side, and a side street has none.
    invariant 2 * shop_fronts(bed) <= bed.size + column - 2 * side_streets_before(column)

    bed.push(Spot { column, row })
    may_bend = not just_bent and column != mill_lane and column != church_street
    just_bent = may_bend and column < columns - 1 and rng.chance(0.7)
    if not just_bent { continue }

    target = other_row(edit rng, row)
    while row != target {
      invariant bed[bed.size - 1] == Spot { column, row }
      invariant 2 * shop_fronts(bed)
        <= bed.size + column - 2 * side_streets_before(column) + if row is 2 | 4 { 1 } else { 0 }

      row += (target - row).sign()
      bed.push(Spot { column, row })
    }
  }

  bed
}

// Picks a row that's near this one, and isn't Main Street's.
fn other_row(edit rng: Rng, row: Row) -> Row {
  loop {
    other = rng.below(rows)
    if other != row and other != main_street_row and (other - row).abs() <= 3 { return other }
  }
}

// Draws courses until one passes under Main Street, and is neither dull nor too long to buy.
fn choose_bed(edit rng: Rng) -> List<Spot> {
  claim runs_to_river(result) and result.size <= 17 and shop_fronts(result) <= 11

  loop {
    bed = wander(edit rng)
    if 15 <= bed.size <= 17 and bed.any(spot => spot.row == main_street_row) { return bed }
  }
}

fn soil_at(spot: Spot, bed: [Spot]) -> Soil {
  if bed.has(spot) { return :gravel }
  if spot.neighbors().any(near => bed.has(near)) { :silt } else { :clay }
}

fn choose_use(edit rng: Rng, spot: Spot) -> Use {
  if is_street(spot) { return :street }
  if rng.chance(0.2) { return :yard }
  if (spot.row - main_street_row).abs() == 1 { :shop } else { :home }
}

fn street_name(spot: Spot) -> Str {
  if spot.row == main_street_row { return "Main Street" }
  if spot.column == mill_lane { "Mill Lane" } else { "Church Street" }
}

fn shuffled_words(edit rng: Rng, text: Str) -> List<Text> {
  var words: List<Text> = text.words().map(word => "{word}")
  rng.shuffle(edit words)
  words
}

spec fn is_laid_out(lot: Lot, spot: Spot, bed: [Spot]) -> Bool {
  (lot.soil == :gravel) == bed.has(spot)
    and (lot.use != :shop or faces_main_street(spot))
    and lot.use != :channel
    and not lot.has_hole
}

// The valley was filled and graded, so nothing on the surface depends on the bed.
fn build_over(edit rng: Rng, bed: [Spot]) -> List<Lot> {
  claim result.size == all_spots.size
  claim every at, lot in result { is_laid_out(lot, all_spots[at], bed) }

  var owners = shuffled_words(edit rng, families), shops = shuffled_words(edit rng, trades)
  var lots = List<Lot>()
  for spot in all_spots {
    use = choose_use(edit rng, spot)
    name: Text = match use {
      :home => "the {owners.pop() else panic("there's a family for each lot")} house"
      :shop => "the {shops.pop() else panic("there's a trade for each lot")}"
      :yard => yards[rng.below(yards.size)]
      :street | :channel => street_name(spot)
    }

    slope = 6 * (spot.row - main_street_row).abs()
    bump = if use == :street { rng.between(-14, -6) } else { rng.between(-5, 5) }
    height = valley_floor(spot.column) + (slope + bump) * centimeter
    cellar_floor = height - rng.between(170, 200) * centimeter
    var lot = Lot { use, name, soil: soil_at(spot, bed), height, cellar_floor }
    if use == :street { lot.drain = :narrow }
    lots.push(lot)
  }

  // The sewer under Main Street is wide, apart from a few lengths that were never replaced.
  old_lengths = rng.sample(List.filled_by(columns - 3, column => column + 3), 2)
  for column in 0..columns {
    if old_lengths.has(column) { continue }
    lots[Spot { column, row: main_street_row }.index()].drain = :wide
  }

  lots
}

pub fn found(number: u32) -> Town {
  // The bed is one course from the hills to the river. It's marked by gravel, and none is on show.
  claim runs_to_river(result.bed)
  claim every spot: Spot { (result.at(spot).soil == :gravel) == result.bed.has(spot) }
  claim every lot in result.lots { not lot.has_hole and lot.use != :channel }

  // A term's money, which is twelve times $60,000, can buy all of it.
  claim result.bed.sum(spot => listed_price(:open, result.at(spot).use)) <= 720_000

  var geology = random.stream(number, 0), settlers = random.stream(number, 1)
  bed = choose_bed(edit geology)
  town = Town { lots: build_over(edit settlers, bed), bed }
  prove every spot: Spot { is_laid_out(town.at(spot), spot, town.bed) } by { is_listed(spot) }
  proof only_shops_are_dear(town, town.bed)
  town
}

proof fn only_shops_are_dear(town: Town, spots: [Spot]) {
  require every spot: Spot { town.at(spot).use != :shop or faces_main_street(spot) }
  claim spots.sum(spot => listed_price(:open, town.at(spot).use))
    <= 35_000 * spots.size + 10_000 * shop_fronts(spots)

  if spots.size > 0 { only_shops_are_dear(town, spots[..spots.size - 1]) }
}
