// Checks what the session does with any line, and which pages make up its replies.
import ./player { game_after, say }
import ./storm_reports { side_effects }

test "looking, mistyping and being refused change nothing" {
  var game = Game(1)
  _ = say(
    edit game,
    each(
      "help",
      "map",
      "water",
      "report",
      "holes",
      "voters",
      "b2",
      "canvass A1 B1",
      "",
      "hole",
      "seal A1",
      "repay F3",
    ),
  )
  expect game == Game(1)
}

test "the score after a storm sets the damage so far against the no-work damage" {
  var game = game_after(1, ["widen F4 G4"])
  var no_work = Game(1)
  var total = 0
  var no_work_total = 0
  var news = ""
  for _ in 0..2 {
    news = say(edit game, "next")
    no_work.end_season()
    total += game.latest.damage()
    no_work_total += no_work.latest.damage()
  }

  expect news.lines().has(
    "Damage so far: ${total.with_commas()}, against ${no_work_total.with_commas()} with no work. "
      + "{100 * (no_work_total - total) / no_work_total}% prevented."
  )
}

test "each storm is the one forecast, and its news is of the town with the work done" (
  number: u32,
) {
  var game = Game(number)
  opening = say(edit game, "next")
  _ = say(edit game, "widen G5")
  news = say(edit game, "next")

  // The second season always has a cloudburst.
  latest = copy game.latest
  expect opening.lines().has("Forecast: a cloudburst, 34 to 50 mm.")
    and 34 <= latest.storm.millimeters <= 50
  expect news.contains("--- {latest.storm.millimeters} mm falls in a cloudburst ---")
  without = game.latest_without_new_work else panic("a drain was widened")
  for part in [
    water_maps(latest),
    damage_report(latest, :worst_lots),
    side_effects(latest, without),
    rain_account(latest.account),
    town_map(game),
  ] {
    expect news.contains(part.join("\n"))
  }
}

test "`map`, `water` and `report` each show their own page, and the report every lot" {
  var game = Game(1)
  latest = copy game.latest
  (line, page) = each(
    ("map", town_map(game)),
    ("water", water_maps(latest)),
    ("report", damage_report(latest, :every_lot) + rain_account(latest.account)),
  )

  expect say(edit game, line) == page.join("\n")
  expect story.status(game) == "[Season 1 of 12, $60,000 to spend] Your orders?"
}

test "the help gives every command, and each job's price" {
  var game = Game(1)
  expect say(edit game, each("help", "?")) == """
    Work is done at once. Name one lot or several, as in `hole J2 J3`.
      hole   $2,000  Shows the soil and the water level. Gravel is the old bed,
                     silt lies beside it, and clay is farther off.
      seal  $18,000  Keeps out groundwater to 90 cm, and closes the floor drain.
                     The water has to go somewhere else.
      pump  $12,000  Lifts a cellar's water into a channel next door, or the lot's
                     own drain. With neither, it runs off toward the neighbors.
      drain $12,000  Takes a lot's water to a drain, a channel or the river beside
                     it. When the pipes are full, it runs backward.
      widen $25,000  Replaces a narrow drain. The water hurries on to the next one.
      open           Buys a lot and digs a channel: $20,000 for open ground,
                     $35,000 for a home, $35,000 to bridge a street, $45,000 for
                     a shop. It's deep on the old bed and a mere ditch elsewhere,
                     and only a pond until it joins up with the river.
                     Razing a building off the bed loses its vote, and its
                     neighbors' votes too.
      repay          Pays a standing home or shop its whole loss: its damage in
                     your term, less what you've repaid. `look` gives the cost.
    These are free:
      next     ends the season, and brings its storm. Unspent money carries over.
      look C3  describes a lot.          map     draws the town.
      water    maps the last storm.      report  lists all its damage.
      holes    reads your test holes.    quit    ends the game, which isn't saved.
      voters   lists who's for you and against you, and why.
      canvass  gives the poll as it would stand if you opened a lot now, as in
               `canvass E2`. A home or a shop needs a test hole first.
    """
}

test "an empty line gets no answer, and each mistake gets its own" {
  var game = Game(1)
  for (line, expected) in [
    ("", ""),
    ("dig B2", "That isn't a command. `help` lists them."),
    ("map now", "That command takes nothing after it."),
    ("hole J4 J8", "Lots are named from A1 to J7. Nothing was done."),
  ] {
    expect say(edit game, line) == expected
  }
}

test "two seasons of every job, and what `look`, `map`, `water` and `holes` then show" {
  var game = Game(1)
  expect say(edit game, "SEAL f3, f3") == """
    F3: You seal the cellar of the toyshop.
    F3: It's already sealed.
    """

  expect say(edit game, "pump F3 F3 A1") == """
    F3: You put a pump in the toyshop.
    F3: It already has a pump.
    A1: There's no cellar here.
    """

  expect say(edit game, "drain F3 F3 A2") == """
    F3: You lay a narrow drain.
    F3: There's already a drain here.
    A2: A drain needs another drain, a channel or the river beside it.
    """

  expect say(edit game, "widen A2 A4") == """
    A2: There's no drain here to widen.
    A4: This drain is already wide.
    """

  expect say(edit game, "hole F3 F3") == """
    F3: River gravel! This is the old bed. Water stands 226 cm down.
    F3: There's already a test hole here.
    """

  expect say(edit game, "next").contains("""
    Damage: $110,050 on 21 lots.
      E3 the tailor           40 cm up the floor drain  $12,000
      E5 the theater          35 cm up the floor drain  $10,750
      J5 the laundry          24 cm through the walls    $8,000
      H3 the pharmacy         22 cm through the walls    $7,500
      F1 the Baptiste house   39 cm through the walls    $6,850
      and 16 more. `report` lists them all.
    The Main Street sewer backed up behind narrow pipe at F4 G4.

    This season's work saved $8,450 in this storm.
      F3 the toyshop           0 cm instead of 46: drier
      I2 the Abbott house     17 cm instead of 22: drier
      H3 the pharmacy         22 cm instead of 27: drier
      and 4 more that got drier
      F2 the Costa house      32 cm instead of 23: WETTER
      E1 the Singh house      18 cm instead of 11: WETTER
      F1 the Baptiste house   39 cm instead of 32: WETTER
      and 8 more that got wetter

    Of 9,100,000 liters of rain, 8,339,005 were carried out of town,
    506,091 evaporated, and 254,904 are stored in the valley.

    Damage so far: $110,050, against $118,500 with no work. 7% prevented.
    Poll: 1 for you, 21 against, 20 staying home.
    """)

  expect say(edit game, "buy J5")
    == "J5: You dig through the laundry, and the old bed sees daylight."
  expect say(edit game, "drain J5") == "J5: A channel needs no drain."
  expect say(edit game, "widen F3 F3") == """
    F3: You widen the drain.
    F3: This drain is already wide.
    """

  expect say(edit game, "f3 J5") == """
    F3: the toyshop, 401 cm above the river.
      The cellar is 191 cm deep. It's sealed. It has a pump.
      A wide drain runs here.
      River gravel! This is the old bed.
      Water stands 227 cm down. Last season's high was 150 cm down.
      Possible: open $45,000
    J5: open channel, where there was the laundry, 327 cm above the river.
      River gravel! This is the old bed.
      The last storm left 24 cm of water here.
      Possible: hole $2,000
    """

  expect say(edit game, "look A1 C4") == """
    A1: an orchard, 522 cm above the river.
      Nobody has dug here.
      Possible: hole $2,000, open $20,000
    C4: Main Street, 451 cm above the river.
      A wide drain runs here.
      Nobody has dug here.
      Possible: hole $2,000, open $35,000
    """

  expect say(edit game, "map") == """
          A      B      C      D      E      F      G      H      I      J
     1   . .   home    |+|   HOME   HOME   HOME    |+|   home   home   home   ~ ~
                       | |                         | |                        ~ ~
     2  home   HOME    |+|   HOME   HOME   HOME    |+|   HOME   HOME   home   ~t~
                       | |                         | |                        ~h~
     3  shop   SHOP    |+|    . .   SHOP  [shop]   |+|   SHOP    . .   SHOP   ~e~
                       | |                 BED^#   | |                        ~ ~
     4 ===#======#======#======#======#======+======+======#======#======#=== ~r~
                                                                              ~i~
     5  SHOP   SHOP    |+|    . .   SHOP   SHOP    |+|   SHOP   SHOP  ~~~~~~~ ~v~
                       | |                         | |                  BED   ~e~
     6  home   HOME    |+|   home    . .   home    |+|   home   home   home   ~r~
                       | |                         | |                        ~ ~
     7  home   home    |+|   home   home   home    |+|   home    . .   home   ~ ~
                       | |                         | |                        ~ ~
       CAPITALS flooded last storm   [sealed]   ^ pump   + narrow drain   # wide
       === Main Street   . . open ground   ~~~ channel   BED silt clay: soil found
    """

  expect say(edit game, "water") == """
         Water in cellars (cm)                        Water on the surface (cm)
         A   B   C   D   E   F   G   H   I   J        A  B  C  D  E  F  G  H  I  J
     1       .   |   4  18  39   |   .   .   .     1  .  .  .  .  .  .  .  .  .  .
     2   .   6   |  26  25  32   |  19  17   .     2  .  .  .  .  .  .  .  .  .  4
     3   .  19   |      40   .   |  22       8     3  .  .  .  .  .  .  .  .  .  .
     4========================================     4  .  .  3  3  3  4  4  4  3  5
     5   4  18   |      35  15   |   2   7  24     5  .  .  .  .  .  3  .  .  .  3
     6   .  11   |   .       .   |   .   .   .     6  .  .  .  .  .  .  .  .  .  .
     7   .   .   |   .   .   .   |   .       .     7  .  .  .  .  .  .  .  .  .  3
    """

  expect say(edit game, "holes")
    == "F3 gravel Water stands 227 cm down. Last season's high was 150 cm down."
}
