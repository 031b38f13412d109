// Gives orders as a player would, and checks their prices, their replies and their refusals.
import ./game { Game }
import ./grid { Spot, all_spots }
import ./player { game_after, say }
import ./works { Job }

// Gives an order in town 1, with a season's money, and returns what was charged.
fn charge_for(line: Str) -> Int { 60_000 - game_after(1, [line]).money }

test charge_for {
  "hole B1"  => 2000
  "seal B1"  => 18_000
  "pump B1"  => 12_000
  "drain B1" => 12_000
  "widen F4" => 25_000
  "open A1"  => 20_000  // a yard
  "open B1"  => 35_000  // a home
  "open C1"  => 35_000  // a street
  "open B3"  => 45_000  // a shop
}

test "`look` offers just the jobs that are accepted, at what they then cost" (
  number: u32,
  spot: Spot,
) {
  var game = Game(number), offers = List<Text>()
  for job in Job.all {
    var trial = copy game
    _ = say(edit trial, "{job.name} {spot}")
    if trial.money < 60_000 {
      offers.push("{job.name} ${(60_000 - trial.money).with_commas()}")
    }
  }

  expect say(edit game, "look {spot}").lines().has("  Possible: {offers.join(", ")}")
}

test "each job is confirmed, and each refusal gives its own reason" {
  var game = Game(1)
  for _ in 0..3 { game.end_season() }
  for (line, expected) in [
    ("widen A2", "A2: There's no drain here to widen."),
    ("drain A2", "A2: A drain needs another drain, a channel or the river beside it."),
    ("pump A1", "A1: There's no cellar here."),
    ("pump F3", "F3: You put a pump in the toyshop."),
    ("pump F3", "F3: It already has a pump."),
    ("drain F3", "F3: You lay a narrow drain."),
    ("drain F3", "F3: There's already a drain here."),
    ("widen F3", "F3: You widen the drain."),
    ("widen F3", "F3: This drain is already wide."),
    ("open J5", "J5: You dig through the laundry, and the old bed sees daylight."),
    ("open J5", "J5: It's already open."),
    ("drain J5", "J5: A channel needs no drain."),
    ("open J4", "J4: You dig through Main Street and find silt. It's only a ditch."),
  ] {
    expect say(edit game, line) == expected
  }

  expect say(edit game, "hole A1 A1").lines()[1] == "A1: There's already a test hole here."
}

type FewSpots = List<Spot> where 1 <= it.size <= 6

test "naming several lots does the same as ordering each on its own line" (spots: FewSpots) {
  var together = Game(1), apart = copy together
  job = each(Job.all)
  names = spots.map(spot => "{spot}")
  replies = names.map(name => say(edit apart, "{job.name} {name}"))
  expect say(edit together, "{job.name} {names.join(" ")}") == replies.join("\n")
  expect together == apart
}

test "the last dollar can be spent, and no more" {
  var game = Game(1)
  for spot in all_spots[..30] { game.order(:hole, spot) }
  expect game.money == 0
  expect game.order(:hole, all_spots[30]) fails :too_dear(2000)
}
