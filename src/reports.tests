fn numbers_in(lines: [Text]) -> List<Int> {
  lines.join(" ")
    .words()
    .filter_map(word => word.replace(",", "").trim_chars(ascii_set("$.:")).to_int())
}

test "the printed account adds up, whether the valley gains water or loses it" {
  var game = Game(1), has_gained = false, has_lost = false
  for _ in 0..3 {
    game.end_season()
    lines = rain_account(game.latest.account)
    [rain, carried_out, evaporated, stored] = numbers_in(lines) else panic("four numbers")
    lost = lines[1].contains("gave up")
    expect rain == game.latest.storm.millimeters * 140_000
    expect rain == carried_out + evaporated + if lost { -stored } else { stored }
    if lost { has_lost = true } else { has_gained = true }
  }

  expect has_gained and has_lost
}

test "each part of the account is printed under its own name" {
  expect rain_account(Account { rain: 9000, stored: 500, evaporated: 1500, carried_out: 7000 }) == [
    "Of 9,000 liters of rain, 7,000 were carried out of town,",
    "1,500 evaporated, and 500 are stored in the valley.",
  ]

  expect rain_account(Account { rain: 9000, stored: -500, evaporated: 1500, carried_out: 8000 })[1]
    == "1,500 evaporated, and the valley gave up 500 that it had stored."
}

test "the listed damages add up to the total, worst first" (number: u32) {
  lines = damage_report(Game(number).latest, 70)
  costs = lines[1..].map(line => numbers_in([line])[1])
  expect costs.reversed().is_sorted()
  expect numbers_in(lines[..1]) == [costs.sum(), costs.size]
}

test "a printed reading is within half a centimeter of the groundwater" (number: u32, spot: Spot) {
  var game = Game(number)
  game.order(:hole, spot)
  game.end_season()
  [now, crest] = numbers_in(hole_report(game)) else panic("two readings")
  ground = game.water.tanks[70 + spot.index()]
  height = game.town.at(spot).height
  expect (height - now * 10_000 - ground.floor - ground.liters * ground.rise).abs() <= 5000
  expect (height - crest * 10_000 - ground.floor - game.latest.marks.peak(:ground, spot)).abs()
    <= 5000
}

test below_surface {
  0  => "0 cm down"
  -4 => "4 cm above ground"
}

test "a seal's report names who was spared, and who got the water" {
  var game = Game(1)
  game.order(:seal, Spot { column: 5, row: 2 })
  game.end_season()
  without = game.latest_without_work else panic("there was work")
  lines = side_effects(game.latest, without)
  expect lines[1].starts_with("  F3 ") and lines[1].contains(" 0 cm instead of ")
  expect lines.any(line => line.ends_with("WETTER"))
}

test "looking at a lot doesn't give away its soil" (number: u32, spot: Spot) {
  text = lot_report(Game(number), spot).join("\n")
  expect text.contains("Nobody has dug here.")
  expect not Soil.all.any(soil => text.contains(soil.name))
}

test "the sewer's report names its bottlenecks, until they're widened" {
  var game = Game(1)
  expect pipe_report(game.latest)
    == ["The Main Street sewer backed up behind narrow pipe at F4 G4."]
  for column in [5, 6] { game.order(:widen, Spot { column, row: 3 }) }
  game.end_season()
  expect pipe_report(game.latest).is_empty()
}

test savings {
  0     => "This season's work made no difference to this storm's damage."
  1200  => "This season's work saved $1,200 in this storm."
  -1200 => "This season's work made this storm $1,200 worse."
}
