// Names lots, and makes towns in which work has been done, for the tests of several modules.
import random
import ./founding { found }
import ./grid { Spot, all_spots }
import ./town { Town }
import ./works { Job, carry_out, obstacle }

pub fn lot_named(name: Str) -> Spot { Spot.parse(name) else panic("it's on the map") }

// Does far more work than a term could pay for, so that the jobs meet each other in every way.
pub fn busy_town(number: u32) -> Town {
  var town = found(number), rng = random.new(number)
  for _ in 0..150 {
    job = Job.all[rng.below(Job.all.size)]
    spot = all_spots[rng.below(all_spots.size)]
    if obstacle(town, job, spot) is none { carry_out(job, edit town.at(spot)) }
  }

  town
}
