import ./founding { found }
import ./plumbing { new_basin, tank_count }
import ./samples { busy_town, lot_named }
import ./town { Lot }
import ./water { Gap, centimeter }
import ./weather { Kind, Season, storm_in }

const soaker = Storm { kind: :soaker, millimeters: 70 }

fn marks_after(town: Town, storm: Storm) -> Watermarks {
  var basin = new_basin(town)
  run_season(edit basin, town, storm)
}

fn no_marks() -> Watermarks { Watermarks { peaks: List.filled(tank_count, 0) } }

fn cellars(town: Town) -> List<Spot> { all_spots.filter(spot => town.at(spot).has_cellar()) }

test "exactly the storm's rain falls, on 70 lots and as much again of hills" (
  number: u32,
  storm: Storm,
) {
  town = found(number)
  var basin = new_basin(town)
  before = basin.stored()
  _ = run_season(edit basin, town, storm)
  expect basin.stored() + basin.evaporated + basin.carried_out - before
    == storm.millimeters * 140_000
}

test "a storm's rain falls evenly on the lots, and half of it on the hills" (storm: Storm) {
  dry = new_basin(found(1))
  var basin = copy dry
  for step in 0..storm.kind.steps { rain_for_a_step(edit basin, storm, step) }
  gains = List.filled_by(tank_count, at => basin.tanks[at].liters - dry.tanks[at].liters)
  expect gains
    == List.filled(70, storm.millimeters * 1000)
      + List.filled(280, 0)
      + [storm.millimeters * 70_000]
}

// This is twice the energy that it would take to lift all the water from the river's level.
fn energy(basin: Basin) -> i128 {
  var total = i128(0)
  for tank in basin.tanks { total += i128(tank.liters) * (tank.floor + tank.level()) }
  total
}

test "without pumps, no step of a flood lifts the water as a whole" (number: u32) {
  town = found(number)
  plumbing = plumb(town)
  var basin = new_basin(town)
  var marks = no_marks()
  for step in 0..120 {
    if step < 30 {
      rain_for_a_step(edit basin, Storm { kind: :cloudburst, millimeters: 90 }, step)
    }

    before = energy(basin)
    move_for_a_step(edit basin, plumbing, edit marks)
    expect energy(basin) <= before
  }
}

test "a step's pumps take 800 liters from each cellar that has one, or what's there" (number: u32) {
  town = busy_town(number)
  unpumped = Town { ..town, lots: town.lots.map(lot => Lot { ..lot, has_pump: false }) }
  var basin = new_basin(town), marks = no_marks()
  for spot in cellars(town) { basin.rain(tank_at(:cellar, spot), 50 * spot.index()) }
  var without = copy basin
  move_for_a_step(edit basin, plumb(town), edit marks)
  move_for_a_step(edit without, plumb(unpumped), edit marks)

  // The pumps run last, so all that differs is their work.
  var expected = without.tanks.map(tank => Int(tank.liters))
  for spot in cellars(town).filter(each => town.at(each).has_pump) {
    cellar = tank_at(:cellar, spot)
    liters = min(800, expected[cellar])
    channel = spot.neighbors().first_where(near => town.at(near).use == :channel)
    on_the_lot = tank_at(if town.at(spot).drain is none { :surface } else { :pipe }, spot)
    expected[cellar] -= liters
    expected[channel.map(near => tank_at(:channel, near)) else on_the_lot] += liters
  }

  expect basin.tanks.map(tank => Int(tank.liters)) == expected
}

test "a season's marks are each tank's highest water, at the start or after any step" (
  number: u32,
) {
  town = busy_town(number)
  plumbing = plumb(town)
  var basin = new_basin(town), unused = no_marks()
  var highest = basin.tanks.map(tank => tank.liters * tank.rise)
  for step in 0..500 {
    if step < 150 { rain_for_a_step(edit basin, soaker, step) }
    if step >= 260 { dry_for_a_step(edit basin) }
    move_for_a_step(edit basin, plumbing, edit unused)
    for at, tank in basin.tanks { highest[at] = max(highest[at], tank.liters * tank.rise) }
  }

  expect marks_after(town, soaker).peaks == highest
}

test "a new pump doesn't erase the water that a cellar began the season with" {
  var town = found(1), basin = new_basin(town)
  home = lot_named("B1")
  town.at(home).has_pump = true
  basin.rain(tank_at(:cellar, home), 2500)
  marks = run_season(edit basin, town, Storm { kind: :soaker, millimeters: 0 })
  expect marks.peak(:cellar, home) == 2 * centimeter
}

test "whatever is built, water stands only in what someone dug or laid" (number: u32) {
  (first, town) = (found(number), busy_town(number))
  marks = marks_after(town, Storm { kind: :great_storm, millimeters: 112 })
  for spot in all_spots {
    is_open = town.at(spot).use == :channel
    if marks.peak(:cellar, spot) > 0 { expect first.at(spot).has_cellar() }
    if marks.peak(:channel, spot) > 0 { expect is_open }

    // A neighbor's drain runs on into an opened lot, to meet the channel.
    if marks.peak(:pipe, spot) > 0 and town.at(spot).drain is none {
      expect is_open and spot.neighbors().any(near => town.at(near).drain is not none)
    }
  }
}

test "with no rain, no cellar gets wet" (number: u32, kind: Kind) {
  town = found(number)
  marks = marks_after(town, Storm { kind, millimeters: 0 })
  for spot in cellars(town) { expect marks.peak(:cellar, spot) < 2 * centimeter }
}

test "steady rain follows the old bed, so cellars on it are far wetter than those on clay" {
  town = found(each(1, 2, 3, 4, 5))
  marks = marks_after(town, soaker)
  on_bed = cellars(town).filter(spot => town.at(spot).soil == :gravel)
  on_clay = cellars(town).filter(spot => town.at(spot).soil == :clay)
  expect on_bed.sum(spot => marks.peak(:cellar, spot)) / on_bed.size
    > 3 * on_clay.sum(spot => marks.peak(:cellar, spot)) / on_clay.size
}

test "a cloudburst backs up into the shops, and less so once the sewer is wide" {
  var town = found(each(1, 2, 3))
  burst = Storm { kind: :cloudburst, millimeters: 45 }
  before = marks_after(town, burst)
  backed_up = cellars(town).filter(spot => before.main_source(spot) == :pipe)
  expect not backed_up.is_empty()

  for edit lot in town.lots {
    if lot.name == "Main Street" { lot.drain = :wide }
  }

  after = marks_after(town, burst)
  expect backed_up.sum(spot => after.peak(:cellar, spot))
    < backed_up.sum(spot => before.peak(:cellar, spot))
}

test "keeping the wettest cellar on the bed dry sends water into another" {
  var town = found(each(1, 2, 3, 4, 5))
  before = marks_after(town, soaker)
  on_bed = cellars(town).filter(spot => town.at(spot).soil == :gravel)
  wettest = on_bed.max_by(spot => before.peak(:cellar, spot)) else panic("the bed has cellars")
  town.at(wettest).is_sealed = true
  after = marks_after(town, soaker)
  expect after.peak(:cellar, wettest) == 0
  expect cellars(town)
    .any(spot => after.peak(:cellar, spot) >= before.peak(:cellar, spot) + 2 * centimeter)
}

test "water that's sealed into a cellar stays there until it evaporates" (number: u32) {
  town = busy_town(number)
  sealed = cellars(town).filter(spot => town.at(spot).is_sealed and not town.at(spot).has_pump)
  var basin = new_basin(town)
  for spot in sealed { basin.rain(tank_at(:cellar, spot), 100_000) }  // That's 80 cm.
  _ = run_season(edit basin, town, Storm { kind: :soaker, millimeters: 0 })

  // A cellar loses 150 liters in each of 240 dry steps.
  for spot in sealed { expect basin.tanks[tank_at(:cellar, spot)].liters == 64_000 }
}

// A slow model of a season, which dyes the water by the layer that it entered a cellar from.
// Returns the liters of each dye that were in each tank at its deepest. What a tank begins with is
// its own.
fn dyes_at_deepest(take basin: Basin, town: Town, storm: Storm) -> List<List<F64>> {
  plumbing = plumb(town)
  var dyes = List.filled(tank_count, List.filled(6, 0.0))
  for at, tank in basin.tanks { dyes[at][at / 70] = F64(tank.liters) }
  var deepest = copy dyes, most = basin.tanks.map(tank => Int(tank.liters))
  for step in 0..500 {
    if step < storm.kind.steps { rain_for_a_step(edit basin, storm, step) }
    if step >= 260 { dry_for_a_step(edit basin) }
    for link in plumbing.links {
      liters = basin.flow(link.from, link.to, link.gap)
      (from, to) = if liters > 0 { (link.from, link.to) } else { (link.to, link.from) }
      if liters == 0 or to / 70 != 2 { continue }
      shrink_to(edit dyes[to], basin.tanks[to].liters - liters.abs())
      dyes[to][from / 70] += F64(liters.abs())
    }

    for outfall in plumbing.outfalls { basin.spill(outfall.from, outfall.gap) }
    for pump in plumbing.pumps { basin.pump(pump.from, pump.to, pump.liters) }
    for at in 140..210 {
      if basin.tanks[at].liters <= most[at] { continue }
      most[at] = basin.tanks[at].liters
      deepest[at] = copy dyes[at]
      shrink_to(edit deepest[at], most[at])
    }
  }

  deepest
}

// Water that leaves takes its share of each dye.
fn shrink_to(edit dyes: List<F64>, liters: Int) {
  var total = 0.0
  for dye in dyes { total += dye }
  if total == 0.0 { return }
  for edit dye in dyes { dye *= F64(liters) / total }
}

test "a cellar's main source brought the most of the water that it held at its deepest" (
  number: u32,
  season: Season,
  is_busy: Bool,
) {
  town = if is_busy { busy_town(number) } else { found(number) }
  storm = storm_in(number, season)
  var basin = new_basin(town)
  _ = run_season(edit basin, town, Storm { kind: :great_storm, millimeters: 100 })
  dyes = dyes_at_deepest(basin, town, storm)
  marks = run_season(edit basin, town, storm)
  for spot in cellars(town) {
    held = dyes[tank_at(:cellar, spot)]
    blamed = held[Int(marks.main_source(spot) else :cellar)]
    expect held.all(liters => liters < blamed + 1.0)
  }
}

test "water that leaves a cellar doesn't count against what came in" {
  var marks = no_marks()
  spot = lot_named("E3")
  expect marks.main_source(spot) is none

  var total = 0
  cellar = tank_at(:cellar, spot)
  for (source, liters) in [(Layer.pipe, 50), (Layer.ground, 40), (Layer.pipe, -30)] {
    total += liters
    link = Link { from: tank_at(source, spot), to: cellar, gap: Gap { sill: 0, drag: 0 } }
    marks.note_flow(link, liters, total)
  }

  marks.note_depth(cellar, total)
  expect marks.main_source(spot) == :pipe
}

test "the first water table stays out of the lowest cellars" {
  town = found(1200)
  marks = marks_after(town, Storm { kind: :soaker, millimeters: 0 })
  for spot in cellars(town) { expect marks.peak(:cellar, spot) == 0 }
}

test "a hard cloudburst runs over the streets, and down some cellar steps" {
  town = found(each(1, 2, 3))
  marks = marks_after(town, Storm { kind: :cloudburst, millimeters: 50 })
  expect all_spots.any(spot => marks.peak(:surface, spot) >= 10 * centimeter)
  expect cellars(town).any(spot => marks.main_source(spot) == :surface)
}
