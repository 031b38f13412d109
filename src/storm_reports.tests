import ./game { Game }
import ./plumbing { tank_at, tank_count }
import ./samples { lot_named }
import ./storm { Watermarks }

fn numbers_in(lines: [Text]) -> List<Int> {
  lines.join(" ")
    .words()
    .filter_map(word => word.replace(",", "").trim_chars(ascii_set("$.:")).to_int())
}

test "the printed account adds up, whether the valley gains water or loses it" {
  var game = Game(1), has_gained = false, has_lost = false
  for _ in 0..3 {
    game.end_season()
    lines = rain_account(game.latest.account)
    [rain, carried_out, evaporated, stored] = numbers_in(lines) else panic("four numbers")
    lost = lines[1].contains("gave up")
    expect rain == game.latest.storm.millimeters * 140_000
    expect rain == carried_out + evaporated + if lost { -stored } else { stored }
    if lost { has_lost = true } else { has_gained = true }
  }

  expect has_gained and has_lost
}

test "each part of the account is printed under its own name" {
  expect rain_account(Account { rain: 9000, stored: 500, evaporated: 1500, carried_out: 7000 }) == [
    "Of 9,000 liters of rain, 7,000 were carried out of town,",
    "1,500 evaporated, and 500 are stored in the valley.",
  ]

  expect rain_account(Account { rain: 9000, stored: -500, evaporated: 1500, carried_out: 8000 })[1]
    == "1,500 evaporated, and the valley gave up 500 that it had stored."
}

test "the listed damages add up to the total, worst first" (number: u32) {
  lines = damage_lines(Game(number).latest, :every_lot)
  costs = lines[1..].map(line => numbers_in([line])[1])
  expect costs.reversed().is_sorted()
  expect numbers_in(lines[..1]) == [costs.sum(), costs.size]
}

// A storm in town 1 that left no mark anywhere.
fn dry_flood() -> Flood {
  Flood { ..Game(1).latest, marks: Watermarks { peaks: List.filled(tank_count, 0) } }
}

test "the report gives each lot's depth, its cost and how the water came in" {
  var flood = dry_flood()
  expect damage_report(flood, :every_lot) == ["No damage. Not one cellar is wet."]

  marks: List<(Str, Layer, Layer?, Int)> = [
    ("F3", :cellar, :pipe, 400_000),
    ("E3", :cellar, :surface, 300_000),
    ("F1", :cellar, :ground, 200_000),
    ("F2", :cellar, :ground, 100_000),
    ("E2", :cellar, none, 15_000),
    ("D2", :cellar, none, 14_999),    // This is only damp.
    ("J7", :surface, none, 500_000),  // A home is damaged only through its cellar.
    ("A4", :surface, none, 95_000),
    ("B4", :surface, none, 94_999),  // This street is still open.
  ]

  for (name, layer, source, depth) in marks {
    spot = lot_named(name)
    flood.marks.peaks[tank_at(layer, spot)] = depth
    flood.marks.sources[spot.index()] = source
    if name == "F2" { flood.town.at(spot).is_sealed = true }
  }

  expect damage_report(flood, :every_lot) == [
    "Damage: $30,300 on 6 lots.",
    "  F3 the toyshop          40 cm up the floor drain  $12,000",
    "  E3 the tailor           30 cm down the steps       $9,500",
    "  F1 the Baptiste house   20 cm through the walls    $4,000",
    "  F2 the Costa house      10 cm over the seal        $2,500",
    "  E2 the Varga house       2 cm left from before     $1,300",
    "  A4 Main Street          10 cm over the road        $1,000",
    "The Main Street sewer backed up into 1 shop.",
  ]

  expect damage_report(flood, :worst_lots)[6..]
    == ["  and 1 more. `report` lists them all.", "The Main Street sewer backed up into 1 shop."]
}

test "seepage that comes after the high-water mark isn't blamed for it" {
  var game = Game(6)
  for _ in 0..2 { game.end_season() }

  // This shop is on clay, and no groundwater reaches it until the sewer has fallen again.
  expect damage_report(game.latest, :every_lot)
    .has("  H5 the grocery           5 cm up the floor drain   $3,250")
}

test "a trickle over the seal isn't blamed for last season's water" {
  var game = Game(7)
  for _ in 0..6 {
    for spot in game.latest.victims() {
      game.order(:seal, spot) catch _ {}
    }

    game.end_season()
  }

  // Of 66,863 liters, 160 came in this season.
  expect damage_line(game.latest, lot_named("F6")).contains(" 53 cm left from before ")
}

test "every lot counts toward the total" (spot: Spot) {
  var flood = dry_flood()
  flood.town.at(spot).use = :home
  flood.marks.peaks[tank_at(:cellar, spot)] = 100_000
  expect flood.damage() == 2500 and flood.victims() == [spot]
}

test "side effects give both depths, and leave out a change of under 2 cm" {
  var with_work = dry_flood(), without = dry_flood()
  for (name, now, otherwise) in [("D2", 9, 8), ("E2", 0, 20), ("F2", 12, 10)] {
    cellar = tank_at(:cellar, lot_named(name))
    with_work.marks.peaks[cellar] = now * 10_000
    without.marks.peaks[cellar] = otherwise * 10_000
  }

  expect side_effects(with_work, without) == [
    "This season's work saved $3,550 in this storm.",
    "  E2 the Varga house       0 cm instead of 20: drier",
    "  F2 the Costa house      12 cm instead of 10: WETTER",
  ]
}

test "a seal's report names who was spared, and who got the water" {
  var game = Game(1)
  game.order(:seal, lot_named("F3"))
  game.end_season()
  without = game.latest_without_new_work else panic("there was work")
  lines = side_effects(game.latest, without)
  expect lines[1].starts_with("  F3 ") and lines[1].contains(" 0 cm instead of ")
  expect lines.any(line => line.ends_with("WETTER"))
}

test savings {
  0     => "This season's work made no difference to this storm's damage."
  1200  => "This season's work saved $1,200 in this storm."
  -1200 => "This season's work made this storm $1,200 worse."
}
