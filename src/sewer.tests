// Reads what the game says of the sewer, as a player would.
import random
import ./game { Game }
import ./grid { all_spots }
import ./player { game_after, mixed_orders, say }
import ./samples { lot_named }
import ./story
import ./town { Town }

fn about_sewer(reply: Str) -> List<Text> {
  reply.lines().filter(line => line.contains("sewer")).map(line => "{line}")
}

test "the sewer's line names its bottlenecks, until they're widened" {
  var game = Game(1)
  expect about_sewer(say(edit game, "report"))
    == ["The Main Street sewer backed up behind narrow pipe at F4 G4."]
  _ = say(edit game, "widen F4 G4")
  expect about_sewer(say(edit game, "next")) == []
}

test "a wide sewer that floods shops is reported after the damage lines" {
  var game = game_after(23, ["widen G4 H4", "next"])
  expect say(edit game, "next").contains("""
      and 25 more. `report` lists them all.
    The Main Street sewer backed up into 7 shops.
    """)
  expect say(edit game, "report").contains("""
      D4 Main Street          10 cm over the road        $1,000
    The Main Street sewer backed up into 7 shops.
    """)
}

test "a drain that's laid after the storm doesn't alter the sewer's line" {
  var game = game_after(32, ["widen H4"])
  expected: List<Text> = ["The Main Street sewer backed up into 1 shop."]
  expect about_sewer(say(edit game, "next")) == expected
  expect about_sewer(say(edit game, "report")) == expected
  expect say(edit game, "drain D3") == "D3: You lay a narrow drain."
  expect about_sewer(say(edit game, "report")) == expected
}

test "a shop that had its own drain in the storm isn't counted against the sewer" {
  var game = game_after(23, ["widen G4 H4", "next", "drain E3 F2 F1"])
  for line in ["next", "report"] {
    expect about_sewer(say(edit game, line)) == ["The Main Street sewer backed up into 6 shops."]
  }
}

test "the sewer isn't mentioned if only a shop's own drain ran backward" {
  var game = game_after(7, ["widen G4 H4", "next", "drain H5"])
  expect about_sewer(say(edit game, "next")) == []
  report = say(edit game, "report")
  expect report.lines().has("  H5 the bookshop         10 cm up the floor drain   $4,500")
  expect about_sewer(report) == []
}

// The least depth that rounds to 70 cm, in micrometers. It's written apart from the code's number,
// so that a slip in either one is caught.
const backed_up_mark = 695_000

// What should be said of the sewer in the latest storm, which fell on this town. The shops are
// counted from the damage lines that `report` prints.
fn expected_of_sewer(edit game: Game, town: Town) -> List<Text> {
  bottlenecks = all_spots.filter(spot => {
    spot.row == 3
      and town.at(spot).drain == :narrow
      and game.latest.marks.peak(:pipe, spot) >= backed_up_mark
  })

  if not bottlenecks.is_empty() {
    names = bottlenecks.map(spot => "{spot}").join(" ")
    return ["The Main Street sewer backed up behind narrow pipe at {names}."]
  }

  report = say(edit game, "report")
  shops = report.lines()
    .filter(line => line.contains("up the floor drain"))
    .map(line => town.at(lot_named(line[2..4])))
    .count(lot => lot.use == :shop and lot.drain is none)
  match shops {
    0 => []
    1 => ["The Main Street sewer backed up into 1 shop."]
    else => ["The Main Street sewer backed up into {shops} shops."]
  }
}

test "in a drawn game, each storm's news and report own up to the shops that the sewer flooded" (
  number: u32,
) {
  set_time_limit(120s)
  var game = Game(number), rng = random.new(number)
  var expected = expected_of_sewer(edit game, game.town)
  expect about_sewer(story.briefing(game).join("\n")) == expected

  // Narrow pipe would get the line in nearly every storm, so it's widened first.
  _ = say(edit game, "widen D4 E4 F4 G4 H4 I4 J4")
  for _ in 0..6 {
    for order in mixed_orders(edit rng) { _ = say(edit game, order.line()) }
    expect about_sewer(say(edit game, "report")) == expected

    town = copy game.town
    news = say(edit game, "next")
    expected = expected_of_sewer(edit game, town)
    expect about_sewer(news) == expected
  }
}
