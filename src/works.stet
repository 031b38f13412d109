// The jobs that the player can order: what each costs, where it's allowed and what it changes.
import ./grid { Spot }
import ./money { Dollars }
import ./town { Lot, Town, Use }

pub type Job = hole | seal | pump | drain | widen | open

// A price depends only on what's in plain sight, so it can't give the bed away.
pub table price(job: Job, use: Use) -> Dollars {
  :hole  | _                 => 2000
  :seal  | _                 => 18_000
  :pump  | _                 => 12_000
  :drain | _                 => 12_000
  :widen | _                 => 25_000
  :open  | :yard or :channel => 20_000
  :open  | :home             => 35_000
  :open  | :street           => 35_000
  :open  | :shop             => 45_000
}

// The prices that the player is promised. They're written out apart from the table, so that a slip
// in either one is caught.
pub spec fn listed_price(job: Job, use: Use) -> Int {
  match job {
    :hole => 2000
    :pump | :drain => 12_000
    :seal => 18_000
    :widen => 25_000
    :open => if use == :shop { 45_000 } else if use is :home | :street { 35_000 } else { 20_000 }
  }
}

claim every job: Job {
  every use: Use { price(job, use) == listed_price(job, use) }
}

// What stops a job on a lot, at any price.
pub type Obstacle = already_done(Job) | no_cellar | no_outlet | no_drain | in_channel

fn is_done(job: Job, lot: Lot) -> Bool {
  match job {
    :hole => lot.has_hole
    :seal => lot.is_sealed
    :pump => lot.has_pump
    :drain => lot.drain is not none
    :widen => lot.drain == :wide
    :open => lot.use == :channel
  }
}

fn has_outlet(town: Town, spot: Spot) -> Bool {
  spot.is_by_river() or spot.neighbors().any(near => town.at(near).can_take_drain())
}

// This reads nothing that's hidden, so a refusal can't give the bed away.
pub spec fn is_allowed(town: Town, job: Job, spot: Spot) -> Bool {
  lot = town.at(spot)
  match job {
    :hole => not lot.has_hole
    :seal => lot.use is :home | :shop and not lot.is_sealed
    :pump => lot.use is :home | :shop and not lot.has_pump
    :drain => {
      is_beside_outlet = any near in spot.neighbors() {
        town.at(near).drain is not none or town.at(near).use == :channel
      }

      lot.drain is none and lot.use != :channel and (spot.column == 9 or is_beside_outlet)
    }
    :widen => lot.drain == :narrow
    :open => lot.use != :channel
  }
}

// Returns none if the job can be done on this lot.
pub fn obstacle(town: Town, job: Job, spot: Spot) -> Obstacle? {
  claim (result is none) == is_allowed(town, job, spot)

  lot = town.at(spot)
  if is_done(job, lot) { return :already_done(job) }
  match job {
    :seal | :pump if not lot.has_cellar() => :no_cellar
    :drain if lot.use == :channel => :in_channel
    :drain if not has_outlet(town, spot) => :no_outlet
    :widen if lot.drain is none => :no_drain
    else => none
  }
}

pub spec fn after_job(job: Job, lot: Lot) -> Lot {
  match job {
    :hole => Lot { ..lot, has_hole: true }
    :seal => Lot { ..lot, is_sealed: true }
    :pump => Lot { ..lot, has_pump: true }
    :drain => Lot { ..lot, drain: :narrow }
    :widen => Lot { ..lot, drain: :wide }
    :open => {
      has_pit = lot.use is :home | :shop
      Lot { ..lot, use: :channel, is_sealed: false, has_pump: false, has_pit }
    }
  }
}

pub fn carry_out(job: Job, edit lot: Lot) {
  claim lot == after_job(job, old lot)
  claim is_done(job, lot)
  claim lot.soil == old lot.soil and lot.height == old lot.height

  match job {
    :hole => lot.has_hole = true
    :seal => lot.is_sealed = true
    :pump => lot.has_pump = true
    :drain => lot.drain = :narrow
    :widen => lot.drain = :wide
    :open => {
      lot.has_pit = lot.has_cellar()
      lot.use = :channel
      lot.is_sealed = false
      lot.has_pump = false
    }
  }
}
