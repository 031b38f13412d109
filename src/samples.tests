// Makes towns in which work has been done, and orders for it, for the tests of several modules.
import random
import ./founding { found }
import ./grid { all_spots }
import ./town { Town }
import ./works { Job, carry_out, obstacle }

// Does far more work than a term could pay for, so that the jobs meet each other in every way.
pub fn busy_town(number: u32) -> Town {
  var town = found(number), rng = random.new(number)
  for _ in 0..150 {
    job = Job.all[rng.below(Job.all.size)]
    spot = all_spots[rng.below(all_spots.size)]
    if obstacle(town, job, spot) is none { carry_out(job, edit town.at(spot)) }
  }

  town
}

// One season's lines of input. Some will be refused, as a player's are.
pub fn drawn_orders(edit rng: random.Rng) -> List<Text> {
  verbs = "hole seal pump drain widen open repay".words().list()
  List.filled_by(6, _ => "{verbs[rng.below(verbs.size)]} {all_spots[rng.below(all_spots.size)]}")
}
