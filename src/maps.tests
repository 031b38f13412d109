import ./grid { all_spots }
import ./samples { lot_named }
import ./works { Job }

fn cell_at(map: [Text], spot: Spot, line: Int) -> Text {
  "{map[1 + 2 * spot.row + line][3 + 7 * spot.column..][..7].trim()}"
}

test "no soil shows until it's dug, and then only there" (number: u32, spot: Spot) {
  var game = Game(number)
  game.order(:hole, spot)
  map = town_map(game)
  for other in all_spots {
    shown = cell_at(map, other, 1)
    if other != spot { expect shown is "" | "| |" }
  }

  expect cell_at(map, spot, 1) == match game.town.at(spot).soil {
    :gravel => "BED"
    :silt => "silt"
    :clay => "clay"
  }
}

test "the town map shows each kind of work" {
  var game = Game(1)
  home = lot_named("B1")
  for job in [Job.seal, :pump, :drain, :hole] { game.order(job, home) }
  expect cell_at(town_map(game), home, 0) == "[home]"
  expect cell_at(town_map(game), home, 1) == "clay^+"

  game.end_season()
  game.order(:open, home)
  expect cell_at(town_map(game), home, 0) == "~~~+~~~"
}

test "the water map gives each damaged cellar's depth in its own place" (number: u32) {
  latest = Game(number).latest
  map = water_maps(latest)
  for spot in all_spots.filter(each => latest.town.at(each).has_cellar()) {
    shown = map[2 + spot.row].pad_end(80)[2 + 4 * spot.column..][..4].trim().to_int()
    depth = (latest.marks.peak(:cellar, spot) + 5000) / 10_000
    expect shown == if depth >= 2 { some(depth) } else { none }
  }
}

test "the water map gives the depth on the surface from 3 cm, in its own place" (number: u32) {
  var game = Game(number)
  for _ in 0..2 { game.end_season() }  // The second storm is a cloudburst.
  map = water_maps(game.latest)
  for spot in all_spots {
    shown = map[2 + spot.row][48 + 3 * spot.column..][..3].trim().to_int()
    depth = (game.latest.marks.peak(:surface, spot) + 5000) / 10_000
    expect shown == if depth >= 3 { some(depth) } else { none }
  }
}
