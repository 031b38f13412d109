import random
import ./grid { all_spots }
import ./money { dollars }
import ./player { Order, drawn_orders, game_after, say }
import ./samples { lot_named }

test "the storm before the term brings nobody out to vote" (number: u32) {
  game = Game(number)
  buildings = game.town.lots.count(lot => lot.use is :home | :shop)
  expect Poll(game) == Poll { in_favor: 0, against: 0, absent: buildings }
}

test "a building that's razed off the bed frightens just those who share a side with it" {
  var game = Game(6)
  game.order(:open, lot_named("E2"))
  votes = game.households()
    .filter(spot => vote_of(game, spot) != :stays_home)
    .map(spot => "{spot} {vote_of(game, spot).name}")
  expect votes == ["E1 fearful", "D2 fearful", "E2 lost_to_ditch", "F2 fearful", "E3 fearful"]
}

test "an opened yard or street frightens nobody, and has no vote" {
  game = Game(6)
  for spot in all_spots.filter(each => not game.town.at(each).has_cellar()) {
    var trial = copy game
    trial.order(:open, spot)
    expect Poll(trial) == Poll(game)
  }
}

test "a household that freed the stream frightens nobody, and doesn't fear a ditch" {
  var game = game_after(6, ["next"])
  game.order(:open, lot_named("D7"))
  expect vote_of(game, lot_named("E7")) == :still_waiting
  game.order(:open, lot_named("E7"))
  expect vote_of(game, lot_named("E7")) == :lost_to_ditch
  expect vote_of(game, lot_named("D7")) == :freed_stream
}

test "repaying wins a vote, but not from the neighbor of a ditch" {
  var game = game_after(6, ["next"])
  farouk = lot_named("F6")
  _ = game.repay(farouk)
  expect vote_of(game, farouk) == :better_off
  game.order(:open, lot_named("E6"))
  expect vote_of(game, farouk) == :fearful
}

test "a loss of exactly half the no-work damage is still a vote in favor" {
  var game = Game(24)
  butcher = lot_named("H3")
  game.end_season()
  _ = game.repay(butcher)
  game.end_season()
  expect game.ledger(butcher).loss() == 10_000 and game.ledger(butcher).no_work_damage == 20_000
  expect vote_of(game, butcher) == :better_off
}

test "a household that only the work flooded is against, and stays home once it's repaid" {
  var game = Game(6)
  for name in ["F6", "D5", "D7"] { game.order(:seal, lot_named(name)) }
  game.end_season()
  fischer = lot_named("B7")
  expect game.ledger(fischer).no_work_damage == 0 and vote_of(game, fischer) == :worse_off
  _ = game.repay(fischer)
  expect vote_of(game, fischer) == :stays_home
}

fn wins_with(in_favor: Size, against: Size) -> Bool {
  Poll { in_favor, against, absent: 9 }.is_won()
}

test wins_with {
  22, 11 => true
  21, 11 => false
  1, 0   => true
  1, 1   => false
  0, 0   => true
}

test "the poll follows the score after a storm" {
  var game = game_after(6, ["seal F6 D5 D7"])
  expect say(edit game, "next").contains("""
    Damage so far: $75,700, against $89,900 with no work. 15% prevented.
    Poll: 3 for you, 16 against, 18 staying home.
    """)
}

test "`voters` has no heading until someone is listed, and no amounts for a bought household" {
  var game = Game(6)
  expect say(edit game, "voters") == "Poll: 0 for you, 0 against, 37 staying home."

  _ = say(edit game, "open A1")
  expect say(edit game, "voters") == """
         Household           Vote                            Loss   No work
      A1 the Ito house       against: lost to a ditch
    Poll: 0 for you, 1 against, 36 staying home.
    """
}

test "`voters` shows who was spared, who was repaid and who got the water" {
  var game = game_after(6, [
    "seal F6 D5 D7", "next", "repay B7 B7 F6 E6", "repay F3 K9", "seal F3 E3", "repay F3 E3 D3",
  ])
  expect say(edit game, "voters") == """
         Household           Vote                            Loss   No work
      I1 the Larsen house    against: still waiting        $2,650    $2,800
      F2 the Eklund house    against: still waiting        $2,500    $2,800
      H2 the Nakamura house  against: still waiting        $3,550    $3,850
      I2 the Ueda house      against: still waiting        $5,200    $5,350
      D3 the tailor          against: worse off            $6,750    $6,500
      E3 the laundry         for: better off                   $0    $7,000
      F3 the pharmacy        for: better off                   $0   $11,500
      H3 the cinema          against: still waiting        $4,000    $4,250
      I3 the hotel           against: still waiting        $5,750    $6,000
      D5 the butcher         for: better off                   $0    $8,500
      A6 the Greene house    against: worse off            $2,200        $0
      B6 the Varga house     against: worse off            $5,200    $2,800
      E6 the Young house     for: better off                   $0    $6,100
      F6 the Farouk house    for: better off                   $0    $8,350
      A7 the Baptiste house  against: worse off            $1,450        $0
      D7 the Okafor house    for: better off                   $0    $8,050
      E7 the Tran house      against: worse off            $6,250    $4,600
      F7 the Hale house      against: worse off            $1,600    $1,450
    Poll: 6 for you, 12 against, 19 staying home.
    """
}

test "`voters` shows who was bought, and who fears being next" {
  var game = game_after(6, ["next", "open E6 D7 J2", "repay E6 D7 F6", "next", "open F6"])
  expect say(edit game, "voters") == """
         Household           Vote                            Loss   No work
      I1 the Larsen house    against: still waiting        $4,700    $4,700
      D2 the Kaplan house    against: still waiting        $1,750    $1,750
      F2 the Eklund house    against: still waiting        $2,800    $4,400
      H2 the Nakamura house  against: still waiting        $6,350    $6,650
      I2 the Ueda house      against: still waiting        $9,500    $9,650
      B3 the diner           against: still waiting        $2,500    $2,750
      D3 the tailor          against: still waiting       $13,000   $13,500
      E3 the laundry         against: still waiting       $14,000   $14,250
      F3 the pharmacy        against: still waiting       $20,500   $21,000
      H3 the cinema          against: still waiting        $7,750    $8,000
      I3 the hotel           against: still waiting       $10,500   $10,750
      B5 the bookshop        against: still waiting        $2,750    $3,000
      D5 the butcher         against: still waiting       $13,750   $14,750
      H5 the grocery         against: still waiting        $3,250    $3,250
      I5 the tavern          against: still waiting        $2,750    $2,750
      B6 the Varga house     against: still waiting        $4,250    $4,550
      E6 the Young house     against: lost to a ditch
      F6 the Farouk house    against: lost to a ditch
      H6 the Lopez house     against: still waiting        $1,450    $1,600
      D7 the Okafor house    for: freed the stream
      E7 the Tran house      against: fears being next     $7,550    $7,850
      F7 the Hale house      against: fears being next     $3,050    $3,200
    Poll: 1 for you, 21 against, 15 staying home.
    """
}

test "`voters` shows only what's been lost since a repayment" {
  var game = game_after(24, ["next", "repay H1 H3", "next"])
  expect say(edit game, "voters") == """
         Household           Vote                            Loss   No work
      H1 the Hale house      for: better off               $3,550    $7,100
      E2 the Dubois house    against: still waiting        $1,750    $1,750
      I2 the Abbott house    against: still waiting        $3,500    $3,500
      J2 the Singh house     against: still waiting        $1,300    $1,300
      B3 the cinema          against: still waiting        $2,500    $2,500
      D3 the toyshop         against: still waiting       $10,500   $10,500
      E3 the theater         against: still waiting       $14,500   $14,500
      F3 the florist         against: still waiting        $9,000    $9,000
      H3 the butcher         for: better off              $10,000   $20,000
      I3 the tailor          against: still waiting        $8,000    $8,000
      A5 the barbershop      against: still waiting        $2,750    $2,750
      B5 the library         against: still waiting        $9,250    $9,250
      D5 the pharmacy        against: still waiting       $16,000   $16,000
      E5 the laundry         against: still waiting       $20,500   $20,500
      H5 the hotel           against: still waiting       $17,250   $17,250
      I5 the bakery          against: still waiting        $4,250    $4,250
      D6 the Okafor house    against: still waiting        $9,050    $9,050
      E6 the Kaplan house    against: still waiting        $6,500    $6,500
      I6 the Becker house    against: still waiting        $2,050    $2,050
      D7 the Gallo house     against: still waiting        $3,800    $3,800
    Poll: 2 for you, 18 against, 21 staying home.
    """
}

// A plain model of one household, which is kept from the storms and the orders alone.
data Household {
  spot: Spot,
  name: Text,
  is_on_bed: Bool,
  is_bought: Bool = false,
  loss: Int = 0,
  no_work_damage: Int = 0,
}

fn Household.vote(self, everyone: [Household]) -> Text? {
  is_next = everyone.any(other => {
    distance = (other.spot.column - @spot.column).abs() + (other.spot.row - @spot.row).abs()
    distance == 1 and other.is_bought and not other.is_on_bed
  })

  if @is_bought and @is_on_bed { return "for: freed the stream" }
  if @is_bought { return "against: lost to a ditch" }
  if is_next { return "against: fears being next" }
  if @loss > @no_work_damage { return "against: worse off" }
  if @no_work_damage == 0 { return none }
  if 2 * @loss <= @no_work_damage { "for: better off" } else { "against: still waiting" }
}

// What `voters` should print, with single spaces between the words.
fn expected_page(everyone: [Household]) -> List<Text> {
  var lines = List<Text>(), in_favor = 0, against = 0
  for household in everyone {
    vote = household.vote(everyone) else continue
    if lines.is_empty() { lines.push("Household Vote Loss No work") }
    if vote.starts_with("for") { in_favor += 1 } else { against += 1 }
    amounts = if household.is_bought {
      ""
    } else {
      " {dollars(household.loss)} {dollars(household.no_work_damage)}"
    }

    lines.push("{household.spot} {household.name} {vote}{amounts}")
  }

  lines + [
    "Poll: {in_favor} for you, {against} against, {everyone.size - in_favor - against} staying home.",
  ]
}

test "`voters` and `repay` agree with a plain model, after each order of a drawn game" (
  number: u32,
) {
  set_time_limit(120s)
  var game = Game(number), no_work = copy game, rng = random.new(number)
  var everyone = all_spots.filter(spot => game.town.at(spot).use is :home | :shop).map(spot => {
    Household { spot, name: game.town.at(spot).name, is_on_bed: game.town.bed.has(spot) }
  })

  for _ in 0..4 {
    game.end_season()
    no_work.end_season()
    for edit household in everyone {
      household.loss += game.latest.damage_at(household.spot)
      household.no_work_damage += no_work.latest.damage_at(household.spot)
    }

    for order in drawn_orders(edit rng, "repay open repay seal repay pump repay repay") {
      Order { verb, spot } = order
      money = game.money
      _ = say(edit game, order.line())
      var repaid = 0
      if edit everyone.first_where(each => each.spot == spot) is some(household) {
        if verb == "open" and game.money < money { household.is_bought = true }
        if verb == "repay" and not household.is_bought and household.loss <= money {
          repaid = replace(edit household.loss, 0)
        }
      }

      if verb == "repay" { expect game.money == money - repaid }
      page = say(edit game, "voters")
      expect page.lines().map(line => line.words().list().join(" ")) == expected_page(everyone)
    }
  }
}
