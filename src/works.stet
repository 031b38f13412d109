// The jobs that the player can order: what each costs, where it's allowed and what it changes.
import ./grid { Spot }
import ./town { Lot, Town, Use }

pub type Job = hole | seal | pump | drain | widen | open

pub type Dollars = Int where it >= 0

// A price depends only on what's in plain sight, so it can't give the bed away.
pub table price(job: Job, use: Use) -> Dollars {
  :hole  | _                 => 2000
  :seal  | _                 => 18_000
  :pump  | _                 => 12_000
  :drain | _                 => 12_000
  :widen | _                 => 25_000
  :open  | :yard or :channel => 20_000
  :open  | :home             => 35_000
  :open  | :street           => 35_000
  :open  | :shop             => 45_000
}

// The prices that the player is promised. They're written out apart from the table, so that a slip
// in either one is caught.
pub spec fn listed_price(job: Job, use: Use) -> Int {
  match job {
    :hole => 2000
    :pump | :drain => 12_000
    :seal => 18_000
    :widen => 25_000
    :open => if use == :shop { 45_000 } else if use is :home | :street { 35_000 } else { 20_000 }
  }
}

claim every job: Job {
  every use: Use { price(job, use) == listed_price(job, use) }
}

pub type Refusal =
  | already_done
  | no_cellar
  | no_outlet
  | no_drain
  | in_channel
  | too_dear(price: Dollars)
  | term_over

fn is_done(job: Job, lot: Lot) -> Bool {
  match job {
    :hole => lot.has_hole
    :seal => lot.is_sealed
    :pump => lot.has_pump
    :drain => lot.drain is not none
    :widen => lot.drain == :wide
    :open => lot.use == :channel
  }
}

fn has_outlet(town: Town, spot: Spot) -> Bool {
  spot.is_by_river() or spot.neighbors().any(near => town.at(near).can_take_drain())
}

// Says why a job can't be done on a lot at any price, or returns none if it can.
pub fn obstacle(town: Town, job: Job, spot: Spot) -> Refusal? {
  lot = town.at(spot)
  if is_done(job, lot) { return :already_done }
  match job {
    :seal | :pump if not lot.has_cellar() => :no_cellar
    :drain if lot.use == :channel => :in_channel
    :drain if not has_outlet(town, spot) => :no_outlet
    :widen if lot.drain is none => :no_drain
    else => none
  }
}

pub fn carry_out(job: Job, edit lot: Lot) {
  claim is_done(job, lot)
  claim lot.soil == old lot.soil and lot.height == old lot.height

  match job {
    :hole => lot.has_hole = true
    :seal => lot.is_sealed = true
    :pump => lot.has_pump = true
    :drain => lot.drain = :narrow
    :widen => lot.drain = :wide
    :open => {
      lot.use = :channel
      lot.is_sealed = false
      lot.has_pump = false
    }
  }
}
