test "the bed is one course from the hills to the river, under Main Street" (number: u32) {
  town = found(number)
  bed = town.bed
  expect bed[0].column == 0 and bed[bed.size - 1].is_by_river()
  expect bed.any(spot => town.at(spot).name == "Main Street")
  for at, spot in bed {
    // It touches itself nowhere, so a player who follows it meets no fork.
    for other_at, other in bed {
      expect spot.neighbors().has(other) == ((at - other_at).abs() == 1)
    }
  }
}

test "gravel marks the bed, and silt the lots beside it" (number: u32, spot: Spot) {
  town = found(number)
  distances =
    town.bed.map(on_bed => (on_bed.row - spot.row).abs() + (on_bed.column - spot.column).abs())
  expect town.at(spot).soil == match distances.min() {
    some(0) => Soil.gravel
    some(1) => :silt
    else => :clay
  }
}

test "the surface says nothing about the bed" (number: u32, other: u32) {
  var first = random.new(number), second = random.new(number)
  over_one = build_over(edit first, found(number).bed)
  over_other = build_over(edit second, found(other).bed)
  for at, lot in over_one {
    expect Lot { ..lot, soil: over_other[at].soil } == over_other[at]
  }
}

test "there are names enough for a town with no yards" {
  building_lots = all_spots.filter(spot => not is_street(spot))
  fronts = building_lots.count(spot => (spot.row - main_street_row).abs() == 1)
  expect trades.words().count() >= fronts
  expect families.words().count() >= building_lots.size - fronts
}

test "a number always gives the same town, and another number another" {
  expect found(1) == found(1) and found(1) != found(2)
}
