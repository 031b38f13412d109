// The state of a game, and the three things that change it: an order, a repayment and a season's
// end.
import ./flood { Flood, centimeters }
import ./founding { found }
import ./grid { Spot, all_spots, is_listed, is_listed_once, spot_count }
import ./ledger { Ledger }
import ./money { Dollars }
import ./plumbing { new_basin, tank_at }
import ./refusals { Refusal }
import ./town { Lot, Town }
import ./water { Basin }
import ./weather { Season, Storm, storm_before_term, storm_in, term_seasons }
import ./works { Job, after_job, carry_out, is_allowed, listed_price, obstacle, price }

pub const allowance = 60_000
pub const goal_percent = 70

pub type Game {
  pub readonly number: u32,
  pub readonly season: Season = 0,
  pub readonly money: Dollars = allowance,
  pub readonly town: Town,
  pub readonly water: Basin,
  pub readonly latest: Flood,

  // The latest storm as it would have gone without that season's work, if there was any. All the
  // earlier work is still there, so this is only for showing what the new work changed.
  pub readonly latest_without_new_work: Flood? = none,

  // The same town goes through the same storms with no work ever done. The share prevented and the
  // votes are measured against it.
  no_work_town: Town,
  no_work_water: Basin,

  // These aren't part of the lots, since a change to a lot counts as work.
  pub readonly ledgers: [Ledger; spot_count] = [Ledger(); spot_count],
}

pub fn Game.new(number: u32) -> Game {
  claim result.town == found(number) and result.season == 0 and result.money == 60_000
  claim result.no_work_town == result.town and result.no_work_water == result.water
  claim result.damage() == 0 and result.no_work_damage() == 0
  claim every ledger in result.ledgers {
    ledger.damage == 0 and ledger.no_work_damage == 0 and ledger.repaid == 0
  }

  town = found(number)
  var water = new_basin(town)
  latest = Flood(edit water, town, storm_before_term)
  Game { number, town, water, latest, no_work_town: town, no_work_water: water }
}

pub fn Game.is_over(self) -> Bool { @season == term_seasons }

// The no-work town still has every home and shop that stood at the start, even those since bought.
pub fn Game.is_household(self, spot: Spot) -> Bool {
  claim result == (@no_work_town.at(spot).use is :home | :shop)

  @no_work_town.at(spot).has_cellar()
}

pub fn Game.households(self) -> List<Spot> {
  claim every spot: Spot {
    result.count(each => each == spot) == if @is_household(spot) { 1 } else { 0 }
  } by {
    is_listed_once(spot)
  }

  all_spots.filter(spot => @is_household(spot))
}

pub fn Game.ledger(self, spot: Spot) -> Ledger { @ledgers[spot.index()] }

// The whole town's damage in the term so far.
pub fn Game.damage(self) -> Dollars { @ledgers.sum(ledger => ledger.damage) }

pub fn Game.no_work_damage(self) -> Dollars { @ledgers.sum(ledger => ledger.no_work_damage) }

pub fn Game.order(edit self, job: Job, spot: Spot) {
  // No work, not even sealing a flooded cellar, adds, removes or moves any water.
  claim @water == old @water

  // An order costs its listed price, and one that's refused changes nothing.
  claim if succeeds {
    @money == old @money - listed_price(job, (old @town).at(spot).use) and @money >= 0
  }

  claim if fails { identical(self, old self) }
  claim succeeds
    == (old @season < term_seasons
      and is_allowed(old @town, job, spot)
      and listed_price(job, (old @town).at(spot).use) <= old @money)

  // What's paid for is done, on that lot alone.
  claim if succeeds {
    @town.lots == (old @town).lots.with_item_at(spot.index(), after_job(job, (old @town).at(spot)))
  }

  claim @town.bed == old @town.bed
  claim identical(self, Game { ..old self, town: @town, money: @money })

  if @is_over() { fail Refusal.term_over }
  if obstacle(@town, job, spot) is some(reason) { fail Refusal.blocked(reason) }
  cost = price(job, @town.at(spot).use)
  if cost > @money { fail Refusal.too_dear(cost) }
  @money -= cost
  carry_out(job, edit @town.at(spot))
}

// A copy of the game in which this lot has been opened, and nothing paid for it.
pub fn Game.with_lot_opened(self, spot: Spot) -> Game {
  var opened = copy self
  carry_out(:open, edit opened.town.at(spot))
  opened
}

// What `repay` would cost on this lot. Only a home or a shop that's still standing is owed.
pub fn Game.amount_owed(self, spot: Spot) -> Dollars {
  if @town.at(spot).has_cellar() { @ledger(spot).loss() } else { 0 }
}

// Pays a household's whole loss, and returns the amount.
pub fn Game.repay(edit self, spot: Spot) -> Dollars {
  spec loss = (old self).ledger(spot).damage - (old self).ledger(spot).repaid
  claim succeeds
    == (old @season < term_seasons
      and (old @town).at(spot).use is :home | :shop
      and 0 < loss <= old @money)

  claim if succeeds { result == loss and @money == old @money - loss }
  claim if fails { identical(self, old self) }

  // The money goes to that household alone. No water, work or damage figure changes.
  claim identical(self, Game { ..old self, money: @money, ledgers: @ledgers })
  claim @damage() == (old self).damage() and @no_work_damage() == (old self).no_work_damage()
  claim every other: Spot {
    before = (old self).ledger(other)
    @ledger(other).damage == before.damage
      and @ledger(other).no_work_damage == before.no_work_damage
      and @ledger(other).repaid == before.repaid + if succeeds and other == spot { loss } else { 0 }
  }

  if @is_over() { fail Refusal.term_over }
  amount = @amount_owed(spot)
  if amount == 0 { fail Refusal.no_loss }
  if amount > @money { fail Refusal.too_dear(amount) }
  @money -= amount
  @ledgers[spot.index()].settle()
  amount
}

// How far below the surface the water stands in a lot's test hole now, in centimeters.
pub fn Game.read_hole(self, spot: Spot) -> Int? {
  claim (result is not none) == @town.at(spot).has_hole

  // The ground's tanks are the second set of 70, and a centimeter is 10,000 micrometers.
  claim if result is some(down) {
    ground = @water.tanks[70 + spot.row * 10 + spot.column]
    true_level = ground.floor + ground.liters * ground.rise
    (@town.at(spot).height - down * 10_000 - true_level).abs() <= 5000
  }

  lot = @town.at(spot)
  if not lot.has_hole { return none }
  centimeters(lot.height - @water.tanks[tank_at(:ground, spot)].level())
}

// The same at its highest in the last season, if the hole was there to record it.
pub fn Game.read_hole_high(self, spot: Spot) -> Int? {
  claim (result is not none) == @latest.town.at(spot).has_hole
  claim if result is some(down) {
    ground = 70 + spot.row * 10 + spot.column
    high = @water.tanks[ground].floor + @latest.marks.peaks[ground]
    (@latest.town.at(spot).height - down * 10_000 - high).abs() <= 5000
  }

  lot = @latest.town.at(spot)
  if not lot.has_hole { return none }
  floor = @water.tanks[tank_at(:ground, spot)].floor
  centimeters(lot.height - floor - @latest.marks.peak(:ground, spot))
}

// Test holes only watch the water, so they don't count.
fn Game.has_new_work(self) -> Bool {
  any at in 0..@town.lots.size {
    Lot { ..@town.lots[at], has_hole: false } != Lot { ..@latest.town.lots[at], has_hole: false }
  }
}

// Only claims use this, since they can't make a call that edits the water.
fn after_season(water: Basin, town: Town, storm: Storm) -> (Basin, Flood) {
  var after = copy water
  flood = Flood(edit after, town, storm)
  (after, flood)
}

fn record_storm(edit ledgers: [Ledger; spot_count], flood: Flood, no_work_flood: Flood) {
  claim every spot: Spot {
    before = (old ledgers)[spot.index()]
    after = ledgers[spot.index()]
    after.damage == before.damage + flood.damage_at(spot)
      and after.no_work_damage == before.no_work_damage + no_work_flood.damage_at(spot)
      and after.repaid == before.repaid
  } by {
    is_listed(spot)
  }

  // So the town's totals grow by the storm's.
  claim if flood.damage() returns added {
    ledgers.sum(ledger => ledger.damage) == (old ledgers).sum(ledger => ledger.damage) + added
  }

  claim if no_work_flood.damage() returns added {
    ledgers.sum(ledger => ledger.no_work_damage)
      == (old ledgers).sum(ledger => ledger.no_work_damage) + added
  }

  costs = flood.damage_by_lot()
  no_work_costs = no_work_flood.damage_by_lot()
  for at, edit ledger in ledgers { ledger.add_storm(costs[at], no_work_costs[at]) }
  proof totals_grow(old ledgers, ledgers, costs, no_work_costs)
}

// If each ledger grows by its own lot's cost, then their total grows by the sum of the costs.
proof fn totals_grow(
  before: [Ledger],
  after: [Ledger],
  costs: [Dollars],
  no_work_costs: [Dollars],
) {
  require before.size == after.size
    and costs.size == after.size
    and no_work_costs.size == after.size
  require every at, ledger in after {
    ledger.damage == before[at].damage + costs[at]
      and ledger.no_work_damage == before[at].no_work_damage + no_work_costs[at]
  }

  claim after.sum(ledger => ledger.damage) == before.sum(ledger => ledger.damage) + costs.sum()
  claim after.sum(ledger => ledger.no_work_damage)
    == before.sum(ledger => ledger.no_work_damage) + no_work_costs.sum()

  if after.size > 0 {
    last = after.size - 1
    totals_grow(before[..last], after[..last], costs[..last], no_work_costs[..last])
  }
}

pub fn Game.end_season(edit self) {
  require not @is_over()
  claim @season == old @season + 1
  claim @water.rained == old @water.rained + @latest.account.rain
  claim @money == old @money + if @is_over() { 0 } else { 60_000 }

  // The water that was there goes through this season's storm, in the town as it now stands.
  claim @town == old @town and @number == old @number
  claim (@water, @latest) == after_season(old @water, @town, storm_in(@number, old @season))

  // So does the no-work town's own water, and nothing is ever done there.
  spec no_work =
    after_season(old @no_work_water, old @no_work_town, storm_in(old @number, old @season))
  claim @no_work_town == old @no_work_town and @no_work_water == no_work.0
  claim if no_work.1.damage() returns added {
    @no_work_damage() == (old self).no_work_damage() + added
  }

  claim if @latest.damage() returns added { @damage() == (old self).damage() + added }

  // Each lot is charged with its own damage, in the real town and in the no-work one.
  claim every spot: Spot {
    before = (old self).ledger(spot)
    @ledger(spot).damage == before.damage + @latest.damage_at(spot)
      and @ledger(spot).no_work_damage == before.no_work_damage + no_work.1.damage_at(spot)
      and @ledger(spot).repaid == before.repaid
  }

  // A season's work is set against the same water and storm, in the town as it was before.
  claim (@latest_without_new_work is not none) == (old self).has_new_work()
  claim if @latest_without_new_work is some(without) {
    without == after_season(old @water, old @latest.town, @latest.storm).1
  }

  storm = storm_in(@number, @season)
  @latest_without_new_work = none
  if @has_new_work() {
    var water = copy @water
    @latest_without_new_work = Flood(edit water, @latest.town, storm)
  }

  @latest = Flood(edit @water, @town, storm)
  no_work_flood = Flood(edit @no_work_water, @no_work_town, storm)
  record_storm(edit @ledgers, @latest, no_work_flood)
  @season += 1
  if not @is_over() { @money += allowance }
}

// The share of the no-work damage that the player has prevented, in whole percent.
pub fn Game.percent_prevented(self) -> Int {
  // Rounding never carries a chief up to the goal, or down from it.
  claim (result >= 70) == (@no_work_damage() > 0 and 10 * @damage() <= 3 * @no_work_damage())

  // The share is rounded toward zero.
  spec prevented = 100 * (@no_work_damage() - @damage())
  claim if @no_work_damage() > 0 {
    (result * @no_work_damage()).abs() <= prevented.abs()
      and (prevented - result * @no_work_damage()).abs() < @no_work_damage()
  }

  no_work = @no_work_damage()
  if no_work == 0 { 0 } else { (no_work - @damage()) * 100 / no_work }
}

// Whether every lot of the old bed is open to the sky.
pub fn Game.stream_runs_free(self) -> Bool {
  claim result == (@town.bed.count(spot => @town.at(spot).use != :channel) == 0)

  @town.bed.all(spot => @town.at(spot).use == :channel)
}
