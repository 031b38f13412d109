// Reads what the game says of the sewer, as a player would.
import ./game { Game }
import ./session { respond }

fn about_sewer(lines: [Text]) -> List<Text> { lines.filter(line => line.contains("sewer")) }

fn game_after(number: u32, input: [Str]) -> Game {
  var game = Game(number)
  for line in input { _ = respond(edit game, line) }
  game
}

test "a wide sewer that floods shops is reported after the damage lines" {
  var game = game_after(23, ["widen G4 H4", "next"])
  expect respond(edit game, "next").lines.join("\n").contains("""
      and 25 more. `report` lists them all.
    The Main Street sewer backed up into 7 shops.
    """)
  expect respond(edit game, "report").lines.join("\n").contains("""
      D4 Main Street          10 cm over the road        $1,000
    The Main Street sewer backed up into 7 shops.
    """)
}

test "a drain that's laid after the storm doesn't alter the sewer's line" {
  var game = game_after(32, ["widen H4"])
  expected: List<Text> = ["The Main Street sewer backed up into 1 shop."]
  expect about_sewer(respond(edit game, "next").lines) == expected
  expect about_sewer(respond(edit game, "report").lines) == expected
  expect respond(edit game, "drain D3").lines[0] == "D3: You lay a narrow drain."
  expect about_sewer(respond(edit game, "report").lines) == expected
}

test "a shop that had its own drain in the storm isn't counted against the sewer" {
  var game = game_after(23, ["widen G4 H4", "next", "drain E3 F2 F1"])
  for line in ["next", "report"] {
    expect about_sewer(respond(edit game, line).lines)
      == ["The Main Street sewer backed up into 6 shops."]
  }
}

test "the sewer isn't mentioned if only a shop's own drain ran backward" {
  var game = game_after(7, ["widen G4 H4", "next", "drain H5"])
  expect about_sewer(respond(edit game, "next").lines) == []
  report = respond(edit game, "report").lines
  expect report.has("  H5 the bookshop         10 cm up the floor drain   $4,500")
  expect about_sewer(report) == []
}
