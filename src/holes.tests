// Sets what a test hole tells the player against the groundwater.
import random
import ./game { Game }
import ./grid { Spot, all_spots }
import ./player { game_after, mixed_orders, say }
import ./samples { lot_named }

type FewSeasons = Int where 0 <= it <= 2

// Words a level as a hole should, from its height above the river in micrometers.
fn level_in_words(game: Game, spot: Spot, level: Int) -> Text {
  down = (game.town.at(spot).height - level + 5000).floor_div(10_000)
  if down >= 0 { "{down} cm down" } else { "{-down} cm above ground" }
}

fn true_reading(game: Game, spot: Spot) -> Text {
  ground = game.water.tanks[70 + spot.index()]
  "Water stands {level_in_words(game, spot, ground.floor + ground.liters * ground.rise)}"
}

test "a new hole tells the true soil and level" (number: u32, spot: Spot, seasons: FewSeasons) {
  var game = Game(number)
  for _ in 0..seasons { game.end_season() }
  soil: Text = match game.town.at(spot).soil {
    :gravel => "River gravel! This is the old bed."
    :silt => "Flood silt. The old bed is on a lot next door."
    :clay => "Plain clay. The old bed isn't here or next door."
  }

  expect say(edit game, "hole {spot}") == "{spot}: {soil} {true_reading(game, spot)}."
}

test "each of several holes is read on its own lot" {
  var game = Game(1)
  (j4, j5) = (lot_named("J4"), lot_named("J5"))
  expect say(edit game, "hole J4 J5") == """
    J4: Flood silt. The old bed is on a lot next door. {true_reading(game, j4)}.
    J5: River gravel! This is the old bed. {true_reading(game, j5)}.
    """
}

test "a hole's high is no lower than the water stood when the season began" {
  var game = game_after(8, ["next"])
  expect say(edit game, "hole J5").ends_with("Water stands 196 cm down.")

  // From here on the water only falls.
  _ = say(edit game, "open I5 J5")
  _ = say(edit game, "next")
  expect say(edit game, "holes").ends_with(" Last season's high was 196 cm down.")
}

test "a hole whose water only fell gives the season's high, and doesn't say that it rose" {
  var game = game_after(27, ["hole C7", "next"])
  expect say(edit game, "holes")
    == "C7 clay   Water stands 228 cm down. Last season's high was 202 cm down."

  _ = say(edit game, "next")
  reading = "Water stands 241 cm down. Last season's high was 228 cm down."
  expect say(edit game, "look C7").lines().has("  {reading}")

  _ = say(edit game, "hole D7")
  expect say(edit game, "holes") == """
    C7 clay   {reading}
    D7 silt   Water stands 284 cm down.
    """
}

test "in a drawn game, each hole tells its level and its season's high, risen or not" (
  number: u32,
) {
  set_time_limit(120s)
  var game = Game(number), rng = random.new(number)
  expect say(edit game, "holes") == "You haven't dug any test holes. Try `hole J4`."

  for _ in 0..4 {
    for spot in rng.sample(all_spots, 5) { _ = say(edit game, "hole {spot}") }
    for order in mixed_orders(edit rng) { _ = say(edit game, order.line()) }
    start = copy game.water
    _ = say(edit game, "next")

    holes = say(edit game, "holes")
    for row, spot in all_spots.filter(each => game.town.at(each).has_hole) {
      ground = 70 + spot.index()
      high = game.water.tanks[ground].floor + game.latest.marks.peaks[ground]
      expect high >= start.tanks[ground].level() and high >= game.water.tanks[ground].level()

      reading =
        "{true_reading(game, spot)}. Last season's high was {level_in_words(game, spot, high)}."
      expect holes.lines()[row] == "{spot} {game.town.at(spot).soil.name.pad_end(6)} {reading}"
      expect say(edit game, "look {spot}").lines().has("  {reading}")
    }
  }
}

test "a hole records a season's high only if it was there" {
  var game = Game(1)
  spot = game.town.bed[5]
  expect game.read_hole(spot) is none
  game.order(:hole, spot)
  expect game.read_hole_high(spot) is none
  game.end_season()
  expect game.read_hole_high(spot) is some(high)
    and game.read_hole(spot) is some(now)
    and 0 < high < now
}

test "test holes don't disturb the water that they measure" {
  var game = Game(2), untouched = Game(2)
  for spot in all_spots[..30] { game.order(:hole, spot) }
  game.end_season()
  untouched.end_season()
  expect game.water == untouched.water and game.latest_without_new_work is none
}
