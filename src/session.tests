type FewSeasons = Int where 0 <= it <= 2

fn say(edit game: Game, line: Str) -> List<Text> { respond(edit game, line).lines }

// Words a level as a hole should, from its height above the river in micrometers.
fn level_in_words(game: Game, spot: Spot, level: Int) -> Text {
  down = (game.town.at(spot).height - level + 5000).floor_div(10_000)
  if down >= 0 { "{down} cm down" } else { "{-down} cm above ground" }
}

fn true_reading(game: Game, spot: Spot) -> Text {
  ground = game.water.tanks[70 + spot.index()]
  "Water stands {level_in_words(game, spot, ground.floor + ground.liters * ground.rise)}"
}

test "a new hole tells the true soil and level" (number: u32, spot: Spot, seasons: FewSeasons) {
  var game = Game(number)
  for _ in 0..seasons { game.end_season() }
  soil: Text = match game.town.at(spot).soil {
    :gravel => "River gravel! This is the old bed."
    :silt => "Flood silt. The old bed is on a lot next door."
    :clay => "Plain clay. The old bed isn't here or next door."
  }

  expect say(edit game, "hole {spot}")[0] == "{spot}: {soil} {true_reading(game, spot)}."
}

test "`holes` and `look` tell the true level and crest after a storm" (number: u32, spot: Spot) {
  var game = Game(number)
  expect say(edit game, "holes")[0] == "You haven't dug any test holes. Try `hole J4`."
  _ = say(edit game, "hole {spot}")
  _ = say(edit game, "next")
  ground = 70 + spot.index()
  peak = game.latest.marks.peaks[ground]
  expect peak >= game.water.tanks[ground].depth()

  crest = level_in_words(game, spot, game.water.tanks[ground].floor + peak)
  reading = "{true_reading(game, spot)}, and rose to {crest} in the last storm."
  expect say(edit game, "holes")[0] == "{spot} {game.town.at(spot).soil.name.pad_end(6)} {reading}"
  expect say(edit game, "look {spot}").has("  {reading}")
}
