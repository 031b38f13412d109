import random
import ./grid { all_spots }
import ./money { dollars }
import ./player { Order, drawn_orders, game_after, say }
import ./samples { lot_named }

test "the storm before the term brings nobody out to vote" (number: u32) {
  game = Game(number)
  buildings = game.town.lots.count(lot => lot.use is :home | :shop)
  expect Poll(game) == Poll { in_favor: 0, against: 0, absent: buildings }
}

test "a building that's razed off the bed frightens just those who share a side with it" {
  var game = Game(6)
  game.order(:open, lot_named("E2"))
  votes = game.households()
    .filter(spot => vote_of(game, spot) != :stays_home)
    .map(spot => "{spot} {vote_of(game, spot).name}")
  expect votes == ["E1 fearful", "D2 fearful", "E2 lost_to_ditch", "F2 fearful", "E3 fearful"]
}

test "an opened yard or street frightens nobody, and has no vote" {
  game = Game(6)
  for spot in all_spots.filter(each => not game.town.at(each).has_cellar()) {
    var trial = copy game
    trial.order(:open, spot)
    expect Poll(trial) == Poll(game)
  }
}

test "a household that freed the stream frightens nobody, and doesn't fear a ditch" {
  var game = game_after(6, ["next"])
  game.order(:open, lot_named("D7"))
  expect vote_of(game, lot_named("E7")) == :still_waiting
  game.order(:open, lot_named("E7"))
  expect vote_of(game, lot_named("E7")) == :lost_to_ditch
  expect vote_of(game, lot_named("D7")) == :freed_stream
}

test "repaying wins a vote, but not from the neighbor of a ditch" {
  var game = game_after(6, ["next"])
  farouk = lot_named("F6")
  _ = game.repay(farouk)
  expect vote_of(game, farouk) == :better_off
  game.order(:open, lot_named("E6"))
  expect vote_of(game, farouk) == :fearful
}

test "a loss of exactly half the yardstick is still a vote in favor" {
  var game = Game(24)
  butcher = lot_named("H3")
  game.end_season()
  _ = game.repay(butcher)
  game.end_season()
  expect game.ledger(butcher).loss() == 10_000 and game.ledger(butcher).yardstick == 20_000
  expect vote_of(game, butcher) == :better_off
}

test "a household that only the work flooded is against, and stays home once it's repaid" {
  var game = Game(6)
  for name in ["F6", "D5", "D7"] { game.order(:seal, lot_named(name)) }
  game.end_season()
  fischer = lot_named("B7")
  expect game.ledger(fischer).yardstick == 0 and vote_of(game, fischer) == :worse_off
  _ = game.repay(fischer)
  expect vote_of(game, fischer) == :stays_home
}

test "a canvass lists those whose reason would change, even if their side wouldn't" {
  var game = game_after(6, ["next"])
  young = lot_named("E6")
  game.order(:hole, young)
  expect canvass(game, young) == Canvass {
    poll: Poll { in_favor: 0, against: 16, absent: 21 },
    changes: [(young, :lost_to_ditch), (lot_named("F6"), :fearful), (lot_named("E7"), :fearful)],
  }
}

test "before any digging, no home or shop can be canvassed, and every other lot can" (number: u32) {
  game = Game(number)
  for spot in all_spots {
    if game.town.at(spot).use is :home | :shop {
      expect canvass(game, spot) fails :soil_unknown
    } else {
      expect canvass(game, spot) == Canvass { poll: Poll(game), changes: [] }
    }
  }
}

test "a lot that's open can't be canvassed, whatever stood on it" {
  var game = Game(6)
  spot = lot_named(each("E2", "D7", "J3", "C4"))
  game.order(:open, spot)
  expect canvass(game, spot) fails :blocked(:already_done(:open))
}

fn wins_with(in_favor: Size, against: Size) -> Bool {
  Poll { in_favor, against, absent: 9 }.is_won()
}

test wins_with {
  22, 11 => true
  21, 11 => false
  1, 0   => true
  1, 1   => false
  0, 0   => true
}

// A plain model of one household, which is kept from the storms and the orders alone.
data Household {
  spot: Spot,
  name: Text,
  is_on_bed: Bool,
  is_bought: Bool = false,
  loss: Int = 0,
  yardstick: Int = 0,
}

fn Household.vote(self, everyone: [Household]) -> Text? {
  is_next = everyone.any(other => {
    distance = (other.spot.column - @spot.column).abs() + (other.spot.row - @spot.row).abs()
    distance == 1 and other.is_bought and not other.is_on_bed
  })

  if @is_bought and @is_on_bed { return "for: freed the stream" }
  if @is_bought { return "against: lost to a ditch" }
  if is_next { return "against: fears being next" }
  if @loss > @yardstick { return "against: worse off" }
  if @yardstick == 0 { return none }
  if 2 * @loss <= @yardstick { "for: better off" } else { "against: still waiting" }
}

// What `voters` should print, with single spaces between the words.
fn expected_page(everyone: [Household]) -> List<Text> {
  var lines = List<Text>(), in_favor = 0, against = 0
  for household in everyone {
    vote = household.vote(everyone) else continue
    if lines.is_empty() { lines.push("Household Vote Loss No work") }
    if vote.starts_with("for") { in_favor += 1 } else { against += 1 }
    amounts = if household.is_bought {
      ""
    } else {
      " {dollars(household.loss)} {dollars(household.yardstick)}"
    }

    lines.push("{household.spot} {household.name} {vote}{amounts}")
  }

  lines + [
    "Poll: {in_favor} for you, {against} against, {everyone.size - in_favor - against} staying home.",
  ]
}

test "`voters` and `repay` agree with a plain model, after each order of a drawn game" (
  number: u32,
) {
  set_time_limit(120s)
  var game = Game(number), idle = copy game, rng = random.new(number)
  var everyone = all_spots.filter(spot => game.town.at(spot).use is :home | :shop).map(spot => {
    Household { spot, name: game.town.at(spot).name, is_on_bed: game.town.bed.has(spot) }
  })

  for _ in 0..4 {
    game.end_season()
    idle.end_season()
    for edit household in everyone {
      household.loss += game.latest.damage_at(household.spot)
      household.yardstick += idle.latest.damage_at(household.spot)
    }

    for order in drawn_orders(edit rng, "repay open repay seal repay pump repay repay") {
      Order { verb, spot } = order
      money = game.money
      _ = say(edit game, order.line())
      var repaid = 0
      if edit everyone.first_where(each => each.spot == spot) is some(household) {
        if verb == "open" and game.money < money { household.is_bought = true }
        if verb == "repay" and not household.is_bought and household.loss <= money {
          repaid = replace(edit household.loss, 0)
        }
      }

      if verb == "repay" { expect game.money == money - repaid }
      page = say(edit game, "voters")
      expect page.lines().map(line => line.words().list().join(" ")) == expected_page(everyone)
    }
  }
}
