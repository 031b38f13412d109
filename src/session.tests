import ./player { game_after, say }
import ./storm_reports { side_effects }

test "looking, mistyping and being refused change nothing" {
  var game = Game(1)
  _ = say(
    edit game,
    each(
      "help",
      "map",
      "water",
      "report",
      "holes",
      "voters",
      "b2",
      "canvass A1 B1",
      "",
      "hole",
      "seal A1",
      "repay F3",
    ),
  )
  expect game == Game(1)
}

// Plays a term of town 1, in which the sewer is widened and then these lots are opened as money
// allows. Returns all that's printed.
fn term_of_opening(spots: [Spot]) -> Text {
  var game = Game(1), replies = List<Text>()
  for line in ["widen F4 G4", "next"] { replies.push(say(edit game, line)) }
  while not game.is_over() {
    for spot in spots { replies.push(say(edit game, "open {spot}")) }
    replies.push(say(edit game, "next"))
  }

  replies.join("\n")
}

test "the best ending takes the whole bed, and one buried lot is enough to miss it" {
  upstream = Game(1).town.bed.reversed()
  whole = term_of_opening(upstream)
  expect whole.count("For the first time in a century") == 1
  expect whole.contains("You reopened 16 of the stream's 16 lots.")
  expect whole.contains("They name the stream after you.")

  all_but_one = term_of_opening(upstream[..15])
  expect not all_but_one.contains("For the first time in a century")
  expect all_but_one.contains("You reopened 15 of the stream's 16 lots.")
  expect all_but_one.contains(" 5 *** ~~~   .   .   .   .   .   . ~~~ ~~~\n")
  expect all_but_one.contains("You keep the job. But on quiet nights")
}

test "the score after a storm sets the damage so far against the idle town's" {
  var game = game_after(1, ["widen F4 G4"]), idle = Game(1), total = 0, idle_total = 0, news = ""
  for _ in 0..2 {
    news = say(edit game, "next")
    idle.end_season()
    total += game.latest.damage()
    idle_total += idle.latest.damage()
  }

  expect news.lines().has(
    "Damage so far: ${total.with_commas()}, against ${idle_total.with_commas()} with no work. "
      + "{100 * (idle_total - total) / idle_total}% prevented."
  )
}

test "each storm is the one forecast, and its news is of the town with the work done" (
  number: u32,
) {
  var game = Game(number)
  opening = say(edit game, "next")
  _ = say(edit game, "widen G5")
  news = say(edit game, "next")

  // The second season always has a cloudburst.
  latest = copy game.latest
  expect opening.lines().has("Forecast: a cloudburst, 34 to 50 mm.")
    and 34 <= latest.storm.millimeters <= 50
  expect news.contains("--- {latest.storm.millimeters} mm falls in a cloudburst ---")
  without = game.latest_without_work else panic("a drain was widened")
  for part in [
    water_maps(latest),
    damage_report(latest, 5),
    side_effects(latest, without),
    rain_account(latest.account),
    town_map(game),
  ] {
    expect news.contains(part.join("\n"))
  }
}

test "`map`, `water` and `report` each show their own page, and the report every lot" {
  var game = Game(1)
  latest = copy game.latest
  (line, page) = each(
    ("map", town_map(game)),
    ("water", water_maps(latest)),
    ("report", damage_report(latest, 70) + pipe_report(latest) + rain_account(latest.account)),
  )

  expect say(edit game, line) == page.join("\n")
  expect story.status(game) == "[Season 1 of 12, $60,000 to spend] Your orders?"
}

test "`repay` takes each lot in turn, and says why it refuses one" {
  var game = game_after(6, ["next", "open E6 D7 J2"])
  expect say(edit game, "repay E6 J2 C4 A2 F3 F3 F6 D5 F7") == """
    E6: Nobody here is out of pocket.
    J2: Nobody here is out of pocket.
    C4: Nobody here is out of pocket.
    A2: Nobody here is out of pocket.
    F3: You repay the pharmacy $11,500.
    F3: Nobody here is out of pocket.
    F6: You repay the Farouk house $8,350.
    D5: You repay the butcher $8,500.
    F7: You repay the Hale house $1,450.
    """

  expect story.status(game) == "[Season 2 of 12, $200 to spend] Your orders?"
  expect say(edit game, "repay E7") == "E7: That costs $4,600, and you have $200."
}

test "`look` ends with what `repay` would cost, which starts again with each storm" {
  var game = Game(24)
  for _ in 0..2 {
    expect not say(edit game, "look H3").contains("repay")
    _ = say(edit game, "next")
    expect say(edit game, "look H3").ends_with("\n  `repay` would cost $10,000.")
    expect say(edit game, "repay H3") == "H3: You repay the butcher $10,000."
  }

  _ = say(edit game, "open E5")
  expect not say(edit game, "look E5").contains("repay")
}

test "repaying isn't work, and changes no water and no damage" {
  var game = game_after(6, ["next"])
  var unpaid = copy game
  _ = say(edit game, "repay F6 F3")
  news = say(edit game, "next")
  expect not news.contains("This season's work")
  unpaid_news = say(edit unpaid, "next")
  expect news.lines().has(
    unpaid_news.lines().first_where(line => line.starts_with("Damage so far"))
      else panic("each storm has a score")
  )
  expect game.water == unpaid.water and game.latest == unpaid.latest
  expect game.money == unpaid.money - 8350 - 11_500
}

test "the poll follows the score after a storm" {
  var game = game_after(6, ["seal F6 D5 D7"])
  expect say(edit game, "next").contains("""
    Damage so far: $75,700, against $89,900 with no work. 15% prevented.
    Poll: 3 for you, 16 against, 18 staying home.
    """)
}

test "`voters` has no heading until someone is listed, and no amounts for a bought household" {
  var game = Game(6)
  expect say(edit game, "voters") == "Poll: 0 for you, 0 against, 37 staying home."

  _ = say(edit game, "open A1")
  expect say(edit game, "voters") == """
         Household           Vote                            Loss   No work
      A1 the Ito house       against: lost to a ditch
    Poll: 0 for you, 1 against, 36 staying home.
    """
}

test "the help explains `repay` and `voters`, and warns of the neighbors' votes" {
  help = story.help().join(" ").words().list().join(" ")
  expect help.contains("repay Pays a standing home or shop its whole loss")
  expect help.contains("voters lists who's for you")
  expect help.contains(
    "Razing a building off the bed loses its vote, and its neighbors' votes too."
  )
}

test "`voters` shows who was spared, who was repaid and who got the water" {
  var game = game_after(6, [
    "seal F6 D5 D7", "next", "repay B7 B7 F6 E6", "repay F3 K9", "seal F3 E3", "repay F3 E3 D3",
  ])
  expect say(edit game, "voters") == """
         Household           Vote                            Loss   No work
      I1 the Larsen house    against: still waiting        $2,650    $2,800
      F2 the Eklund house    against: still waiting        $2,500    $2,800
      H2 the Nakamura house  against: still waiting        $3,550    $3,850
      I2 the Ueda house      against: still waiting        $5,200    $5,350
      D3 the tailor          against: worse off            $6,750    $6,500
      E3 the laundry         for: better off                   $0    $7,000
      F3 the pharmacy        for: better off                   $0   $11,500
      H3 the cinema          against: still waiting        $4,000    $4,250
      I3 the hotel           against: still waiting        $5,750    $6,000
      D5 the butcher         for: better off                   $0    $8,500
      A6 the Greene house    against: worse off            $2,200        $0
      B6 the Varga house     against: worse off            $5,200    $2,800
      E6 the Young house     for: better off                   $0    $6,100
      F6 the Farouk house    for: better off                   $0    $8,350
      A7 the Baptiste house  against: worse off            $1,450        $0
      D7 the Okafor house    for: better off                   $0    $8,050
      E7 the Tran house      against: worse off            $6,250    $4,600
      F7 the Hale house      against: worse off            $1,600    $1,450
    Poll: 6 for you, 12 against, 19 staying home.
    """
}

test "`voters` shows who was bought, and who fears being next" {
  var game = game_after(6, ["next", "open E6 D7 J2", "repay E6 D7 F6", "next", "open F6"])
  expect say(edit game, "voters") == """
         Household           Vote                            Loss   No work
      I1 the Larsen house    against: still waiting        $4,700    $4,700
      D2 the Kaplan house    against: still waiting        $1,750    $1,750
      F2 the Eklund house    against: still waiting        $2,800    $4,400
      H2 the Nakamura house  against: still waiting        $6,350    $6,650
      I2 the Ueda house      against: still waiting        $9,500    $9,650
      B3 the diner           against: still waiting        $2,500    $2,750
      D3 the tailor          against: still waiting       $13,000   $13,500
      E3 the laundry         against: still waiting       $14,000   $14,250
      F3 the pharmacy        against: still waiting       $20,500   $21,000
      H3 the cinema          against: still waiting        $7,750    $8,000
      I3 the hotel           against: still waiting       $10,500   $10,750
      B5 the bookshop        against: still waiting        $2,750    $3,000
      D5 the butcher         against: still waiting       $13,750   $14,750
      H5 the grocery         against: still waiting        $3,250    $3,250
      I5 the tavern          against: still waiting        $2,750    $2,750
      B6 the Varga house     against: still waiting        $4,250    $4,550
      E6 the Young house     against: lost to a ditch
      F6 the Farouk house    against: lost to a ditch
      H6 the Lopez house     against: still waiting        $1,450    $1,600
      D7 the Okafor house    for: freed the stream
      E7 the Tran house      against: fears being next     $7,550    $7,850
      F7 the Hale house      against: fears being next     $3,050    $3,200
    Poll: 1 for you, 21 against, 15 staying home.
    """
}

test "`voters` shows only what's been lost since a repayment" {
  var game = game_after(24, ["next", "repay H1 H3", "next"])
  expect say(edit game, "voters") == """
         Household           Vote                            Loss   No work
      H1 the Hale house      for: better off               $3,550    $7,100
      E2 the Dubois house    against: still waiting        $1,750    $1,750
      I2 the Abbott house    against: still waiting        $3,500    $3,500
      J2 the Singh house     against: still waiting        $1,300    $1,300
      B3 the cinema          against: still waiting        $2,500    $2,500
      D3 the toyshop         against: still waiting       $10,500   $10,500
      E3 the theater         against: still waiting       $14,500   $14,500
      F3 the florist         against: still waiting        $9,000    $9,000
      H3 the butcher         for: better off              $10,000   $20,000
      I3 the tailor          against: still waiting        $8,000    $8,000
      A5 the barbershop      against: still waiting        $2,750    $2,750
      B5 the library         against: still waiting        $9,250    $9,250
      D5 the pharmacy        against: still waiting       $16,000   $16,000
      E5 the laundry         against: still waiting       $20,500   $20,500
      H5 the hotel           against: still waiting       $17,250   $17,250
      I5 the bakery          against: still waiting        $4,250    $4,250
      D6 the Okafor house    against: still waiting        $9,050    $9,050
      E6 the Kaplan house    against: still waiting        $6,500    $6,500
      I6 the Becker house    against: still waiting        $2,050    $2,050
      D7 the Gallo house     against: still waiting        $3,800    $3,800
    Poll: 2 for you, 18 against, 21 staying home.
    """
}
