import ./founding { found }
import ./grid { all_spots }
import ./samples { lot_named }

fn spot_of(town: Town, use: Use) -> Spot {
  all_spots.first_where(spot => town.at(spot).use == use) else panic("a town has one of each")
}

test "no job can be done twice on one lot" (job: Job, spot: Spot) {
  var town = found(1)
  carry_out(job, edit town.at(spot))
  expect obstacle(town, job, spot) == :already_done(job)
}

test "only a building can be sealed or pumped" {
  town = found(1)
  job = each(Job.seal, :pump)
  expect obstacle(town, job, spot_of(town, each(Use.home, :shop))) is none
  expect obstacle(town, job, spot_of(town, each(Use.yard, :street))) == :no_cellar
}

test "a drain needs another drain, a channel or the river beside it" {
  var town = found(1)
  corner = lot_named("A1")
  next_door = lot_named("B1")
  expect obstacle(town, :drain, corner) == :no_outlet
  expect obstacle(town, :drain, lot_named("J1")) is none
  expect obstacle(town, :drain, next_door) is none

  carry_out(each(Job.drain, :open), edit town.at(next_door))
  expect obstacle(town, :drain, corner) is none
}

test "only a narrow drain can be widened" {
  var town = found(1)
  home = spot_of(town, :home)
  expect obstacle(town, :widen, home) == :no_drain
  carry_out(:drain, edit town.at(home))
  expect obstacle(town, :widen, home) is none
}

test "a job changes only what it's for" {
  home = found(1).at(lot_named("B1"))
  (job, expected) = each(
    (Job.hole, Lot { ..home, has_hole: true }),
    (Job.seal, Lot { ..home, is_sealed: true }),
    (Job.pump, Lot { ..home, has_pump: true }),
    (Job.drain, Lot { ..home, drain: :narrow }),
    (Job.widen, Lot { ..home, drain: :wide }),
    (Job.open, Lot { ..home, use: :channel, has_pit: true }),
  )

  var lot = copy home
  carry_out(job, edit lot)
  expect lot == expected
}

test "opening a lot shows its soil, and takes away its building and pump" {
  var town = found(1)
  home = spot_of(town, :home)
  for job in [Job.seal, :pump, :open] { carry_out(job, edit town.at(home)) }
  lot = town.at(home)
  expect lot.known_soil() == lot.soil
  expect not lot.has_cellar() and not lot.has_pump and not lot.is_sealed
  expect obstacle(town, :drain, home) == :in_channel
}
