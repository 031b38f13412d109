// Checks what `canvass` foretells, and when it refuses.
import random
import ./game { Game }
import ./grid { Spot, all_spots }
import ./player { drawn_orders, game_after, say }
import ./samples { lot_named }
import ./votes { Canvass, Poll, canvass }

test "a canvass shows who would turn against a ditch, and who would free the stream" {
  var game = game_after(6, ["hole E2 D7"])
  expect say(edit game, "canvass E2") == """
    E2: Opening it would leave 0 for you, 5 against, 32 staying home.
      E1 the Dubois house    against: fears being next
      D2 the Kaplan house    against: fears being next
      E2 the Singh house     against: lost to a ditch
      F2 the Eklund house    against: fears being next
      E3 the laundry         against: fears being next
    """

  expect say(edit game, "canvass D7") == """
    D7: Opening it would leave 1 for you, 0 against, 36 staying home.
      D7 the Okafor house    for: freed the stream
    """

  expect say(edit game, "voters") == "Poll: 0 for you, 0 against, 37 staying home."
}

test "a canvass gives the poll that follows the opening" {
  var game = game_after(6, ["next", "hole E6"])
  expect say(edit game, "canvass E6") == """
    E6: Opening it would leave 0 for you, 16 against, 21 staying home.
      E6 the Young house     against: lost to a ditch
      F6 the Farouk house    against: fears being next
      E7 the Tran house      against: fears being next
    """

  _ = say(edit game, "open E6")
  expect say(edit game, "voters").ends_with("Poll: 0 for you, 16 against, 21 staying home.")
}

test "a yard or a street changes no vote, and an open or mistyped lot has no poll" {
  var game = game_after(6, ["open J3", "next"])
  expect say(edit game, "canvass B1 C4 J3") == """
    B1: Opening it would leave 6 for you, 10 against, 21 staying home.
    C4: Opening it would leave 6 for you, 10 against, 21 staying home.
    J3: It's already open.
    """

  expect say(edit game, "canvass") == "Say which lot, as in `hole J4` or `look B2 B3`."
  expect say(edit game, "canvass B1 K9") == "Lots are named from A1 to J7. Nothing was done."
}

test "each lot is canvassed on its own, even with no money to buy it" {
  var game = game_after(6, ["hole E6 F6 D5", "seal F3 E3 D3"])
  expect say(edit game, "canvass E6 F6 E6") == """
    E6: Opening it would leave 0 for you, 3 against, 34 staying home.
      E6 the Young house     against: lost to a ditch
      F6 the Farouk house    against: fears being next
      E7 the Tran house      against: fears being next
    F6: Opening it would leave 0 for you, 3 against, 34 staying home.
      E6 the Young house     against: fears being next
      F6 the Farouk house    against: lost to a ditch
      F7 the Hale house      against: fears being next
    E6: Opening it would leave 0 for you, 3 against, 34 staying home.
      E6 the Young house     against: lost to a ditch
      F6 the Farouk house    against: fears being next
      E7 the Tran house      against: fears being next
    """

  expect say(edit game, "Canvass d5, j2") == """
    D5: Opening it would leave 1 for you, 0 against, 36 staying home.
      D5 the butcher         for: freed the stream
    J2: Opening it would leave 0 for you, 0 against, 37 staying home.
    """

  expect say(edit game, "open D5") == "D5: That costs $45,000, and you have $0."
}

test "a canvass leaves out those who already fear a ditch, or have been bought" {
  var game = game_after(6, ["next", "hole F6 E7 D7 F7", "open E6"])
  expect say(edit game, "canvass F6 E7 D7 E6") == """
    F6: Opening it would leave 0 for you, 16 against, 21 staying home.
      F6 the Farouk house    against: lost to a ditch
      F7 the Hale house      against: fears being next
    E7: Opening it would leave 0 for you, 16 against, 21 staying home.
      D7 the Okafor house    against: fears being next
      E7 the Tran house      against: lost to a ditch
      F7 the Hale house      against: fears being next
    D7: Opening it would leave 1 for you, 15 against, 21 staying home.
      D7 the Okafor house    for: freed the stream
    E6: It's already open.
    """

  _ = say(edit game, "open D7")
  expect say(edit game, "canvass E7 F7") == """
    E7: Opening it would leave 1 for you, 15 against, 21 staying home.
      E7 the Tran house      against: lost to a ditch
      F7 the Hale house      against: fears being next
    F7: Opening it would leave 1 for you, 15 against, 21 staying home.
      F7 the Hale house      against: lost to a ditch
    """
}

test "a canvass goes by the repayments and the storms so far" {
  var game = game_after(6, ["next", "hole H3"])
  expect say(edit game, "canvass H3") == """
    H3: Opening it would leave 0 for you, 16 against, 21 staying home.
      H2 the Nakamura house  against: fears being next
      H3 the cinema          against: lost to a ditch
      I3 the hotel           against: fears being next
    """

  _ = say(edit game, "repay I3 H2")
  expect say(edit game, "voters").ends_with("Poll: 2 for you, 14 against, 21 staying home.")
  expect say(edit game, "canvass H3") == """
    H3: Opening it would leave 0 for you, 16 against, 21 staying home.
      H2 the Nakamura house  against: fears being next
      H3 the cinema          against: lost to a ditch
      I3 the hotel           against: fears being next
    """

  _ = say(edit game, "next")
  expect say(edit game, "canvass H3") == """
    H3: Opening it would leave 0 for you, 22 against, 15 staying home.
      H2 the Nakamura house  against: fears being next
      H3 the cinema          against: lost to a ditch
      I3 the hotel           against: fears being next
    """
}

test "an undug home or shop gets the same line on the bed and off it, and the rest are answered" {
  var game = Game(6)
  expect say(edit game, "canvass E2 D7 D5 J2") == """
    E2: The poll depends on the soil here. Dig a test hole first.
    D7: The poll depends on the soil here. Dig a test hole first.
    D5: The poll depends on the soil here. Dig a test hole first.
    J2: Opening it would leave 0 for you, 0 against, 37 staying home.
    """
}

test "a canvass lists those whose reason would change, even if their side wouldn't" {
  var game = game_after(6, ["next"])
  young = lot_named("E6")
  game.order(:hole, young)
  expect canvass(game, young) == Canvass {
    poll: Poll { in_favor: 0, against: 16, absent: 21 },
    changes: [(young, :lost_to_ditch), (lot_named("F6"), :fearful), (lot_named("E7"), :fearful)],
  }
}

test "before any digging, no home or shop can be canvassed, and every other lot can" (number: u32) {
  game = Game(number)
  for spot in all_spots {
    if game.town.at(spot).use is :home | :shop {
      expect canvass(game, spot) fails :soil_unknown
    } else {
      expect canvass(game, spot) == Canvass { poll: Poll(game), changes: [] }
    }
  }
}

test "a lot that's open can't be canvassed, whatever stood on it" {
  var game = Game(6)
  spot = lot_named(each("E2", "D7", "J3", "C4"))
  game.order(:open, spot)
  expect canvass(game, spot) fails :blocked(:already_done(:open))
}

// Plays two seasons with orders on drawn lots, and leaves enough money to open any one more.
fn drawn_game(number: u32) -> Game {
  var game = Game(number), rng = random.new(number)
  for _ in 0..2 {
    for order in drawn_orders(edit rng, "hole hole hole hole hole hole open repay repay seal") {
      _ = say(edit game, order.line())
    }

    _ = say(edit game, "next")
  }

  game
}

// The households that `voters` lists, with their amounts cut off.
fn listed_votes(edit game: Game) -> List<Text> {
  page = say(edit game, "voters")
  rows = page.lines().filter(line => line.contains("for: ") or line.contains("against: "))
  rows.map(row => "{row.cut('$').0.trim_end()}")
}

// What `canvass` should say, found by really opening the lot and comparing two pages of `voters`.
fn found_by_opening(game: Game, spot: Spot) -> Text {
  var trial = copy game
  before = listed_votes(edit trial)
  expect say(edit trial, "open {spot}").contains("You dig through")
  changed = listed_votes(edit trial).filter(row => not before.has(row))
  page = say(edit trial, "voters")
  (_, some(counts)) = page.cut_text("Poll: ") else panic("`voters` ends with the poll")
  (["{spot}: Opening it would leave {counts}"] + changed).join("\n")
}

test "in a drawn game, each canvass matches really opening the lot, and changes nothing" (
  number: u32,
) {
  set_time_limit(120s)
  before = drawn_game(number)
  var game = copy before
  for spot in all_spots {
    lot = before.town.at(spot)
    expected = if lot.use == :channel {
      "{spot}: It's already open."
    } else if lot.use is :home | :shop and not lot.has_hole {
      "{spot}: The poll depends on the soil here. Dig a test hole first."
    } else {
      found_by_opening(before, spot)
    }

    expect say(edit game, "canvass {spot}") == expected
  }

  expect game == before
}
