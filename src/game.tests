import ./samples { lot_named }
import ./session { respond }
import ./story

fn Game.wettest_cellar(self) -> Spot {
  all_spots.max_by(spot => @latest.marks.peak(:cellar, spot)) else panic("a town has lots")
}

test "doing nothing prevents nothing, and the term ends after twelve seasons" {
  var game = Game(1)
  for _ in 0..12 { game.end_season() }
  expect game.is_over() and game.money == 720_000
  expect game.damage() > 0
    and game.damage() == game.no_work_damage()
    and game.percent_prevented() == 0
  expect game.order(:hole, all_spots[0]) fails :term_over
}

test "a season's work is compared with the same storm without it" {
  var game = Game(1), untouched = Game(1)
  game.order(:pump, game.wettest_cellar())
  game.end_season()
  untouched.end_season()
  expect game.latest_without_new_work == untouched.latest and game.latest != untouched.latest
  expect game.no_work_damage() == untouched.damage()
}

test "the comparison leaves out only this season's work, and a quiet season has none" {
  var game = Game(1)
  game.order(:seal, lot_named("F3"))
  game.end_season()
  var rested = copy game
  game.order(:pump, lot_named("E3"))
  game.end_season()
  rested.end_season()
  expect game.latest_without_new_work == rested.latest and rested.latest_without_new_work is none
}

test "the stream runs free only once its last lot is open, whichever that is" (number: u32) {
  var game = Game(number)
  game.money = 1_000_000
  bed = copy game.town.bed
  for last in bed {
    var trial = copy game
    for spot in bed.filter(each => each != last) { trial.order(:open, spot) }
    expect not trial.stream_runs_free()
    trial.order(:open, last)
    expect trial.stream_runs_free()
  }
}

test "an opened street has no cellar to fill" {
  var game = Game(1)
  mill_lane = lot_named("C3")
  game.order(:open, mill_lane)
  game.end_season()
  expect game.latest.marks.peak(:cellar, mill_lane) == 0
}

test "a ditch that's far from any drain loses no water to a pipe" {
  var game = Game(1)
  yard = lot_named("A1")
  game.order(:open, yard)
  game.end_season()
  expect game.latest.marks.peak(:pipe, yard) == 0
}

test "a lot's ledger adds up the term's storms, with the work and without it" {
  var game = Game(6), no_work = Game(6)
  expect game.latest.damage() > 0 and game.ledgers.all(ledger => ledger == Ledger())

  game.order(:seal, game.wettest_cellar())
  var floods = List<(Flood, Flood)>()
  for _ in 0..3 {
    game.end_season()
    no_work.end_season()
    floods.push((game.latest, no_work.latest))
  }

  for spot in all_spots {
    expect game.ledger(spot).damage == floods.sum(((real, _)) => real.damage_at(spot))
    expect game.ledger(spot).no_work_damage == floods.sum(((_, without)) => without.damage_at(spot))
  }

  expect game.damage() == floods.sum(((real, _)) => real.damage())
  expect game.no_work_damage() == floods.sum(((_, without)) => without.damage())
  expect game.damage() != game.no_work_damage()
}

test "a loss is repaid whole or not at all, and can take the last dollar" {
  var game = Game(6)
  game.end_season()
  farouk = lot_named("F6")
  game.money = 8349
  expect game.repay(farouk) fails :too_dear(8350)
  game.money = 8350
  expect game.repay(farouk) == 8350 and game.money == 0
  expect game.repay(farouk) fails :no_loss
}

test "a flooded street isn't repaid, and nor is anyone once the term is over" {
  var game = Game(6)
  while not game.is_over() { game.end_season() }
  expect game.repay(game.wettest_cellar()) fails :term_over

  game.season = 11
  streets = all_spots.filter(spot => game.town.at(spot).use == :street)
  expect streets.any(spot => game.ledger(spot).damage > 0)
  for spot in streets { expect game.repay(spot) fails :no_loss }
}

fn game_with(damage: Dollars, no_work_damage: Dollars) -> Game {
  var game = Game(1)
  game.ledgers[0].add_storm(damage, no_work_damage)
  game
}

fn percent_for(damage: Dollars, no_work_damage: Dollars) -> Int {
  game_with(damage, no_work_damage).percent_prevented()
}

test percent_for {
  0, 0       => 0
  0, 1000    => 100
  300, 1000  => 70
  301, 1000  => 69
  1009, 1000 => 0
  1019, 1000 => -1
}

test "the score and the verdict print the share as it is, even if it's a loss" {
  game = Game { ..game_with(1250, 1000), season: 12 }
  expect story.last_storm_news(game)
    .has("Damage so far: $1,250, against $1,000 with no work. 25% worse.")
  expect story.verdict(game).has("You prevented -25% of the damage, and the goal was 70%.")
}

type Move = order(Job, Spot) | repay(Spot) | end_season
type Moves = List<Move> where it.size <= 12

test "whatever is ordered, all the rain that fell is somewhere" (number: u32, moves: Moves) {
  var game = Game(number)
  var expected = game.water.tanks.sum(tank => tank.liters)
  for move in moves {
    before = copy game.water
    match move {
      :order(job, spot) => game.order(job, spot) catch _ {}
      :repay(spot) => _ = game.repay(spot) catch _ {}
      :end_season => {
        game.end_season()
        Flood { storm, account, .. } = game.latest
        expected += storm.millimeters * 140_000 - account.evaporated - account.carried_out
        expect account.evaporated == game.water.evaporated - before.evaporated
        expect account.carried_out == game.water.carried_out - before.carried_out
      }
    }

    expect game.water.tanks.sum(tank => tank.liters) == expected
  }
}

// Gives the town another's bed, and that one's soil wherever nobody has dug.
fn swap_secrets(edit town: Town, other: Town) {
  town.bed = copy other.bed
  for at, edit lot in town.lots {
    if not lot.has_hole and lot.use != :channel { lot.soil = other.lots[at].soil }
  }
}

// The water is left alone, since that's the clue that the player is meant to have.
test "nothing that's printed depends on the bed or on undug soil" (number: u32, spot: Spot) {
  var game = Game(number)
  game.money = 1_000_000
  game.order(:hole, spot)
  game.order(:open, all_spots[(spot.index() + 1) % 70])
  game.end_season()

  var twin = copy game
  other = found(number +% 1)
  swap_secrets(edit twin.town, other)
  swap_secrets(edit twin.latest.town, other)
  if edit twin.latest_without_new_work is some(flood) { swap_secrets(edit flood.town, other) }
  expect story.briefing(game) == story.briefing(twin)
  expect story.storm_news(game) == story.storm_news(twin)
  expect story.last_storm_news(game) == story.last_storm_news(twin)

  everywhere = all_spots.map(each => "{each}").join(" ")
  orders =
    ["look", "seal", "pump", "drain", "widen", "open", "repay"].map(verb => "{verb} {everywhere}")
  for line in orders + ["map", "water", "report", "holes", "voters", "help", "quit"] {
    // There's enough for one lot of any job but `open`, which would dig.
    game.money = if line.starts_with("open") { 19_000 } else { 25_000 }
    twin.money = game.money
    expect respond(edit game, line) == respond(edit twin, line)
  }
}
