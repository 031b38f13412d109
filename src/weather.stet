// Decides each season's storm. The weather depends only on the town's number.
import random

pub const term_seasons = 12

// How many seasons of the player's term have passed.
pub type Season = Int where 0 <= it <= term_seasons

// A short storm overwhelms the streets and the pipes, and a long one fills the ground.
pub table Kind | label: Str               | steps: Int | least: Int | most: Int {
  cloudburst   | "a cloudburst"           | 30         | 34         | 50
  downpour     | "a day's downpour"       | 70         | 44         | 62
  soaker       | "a week of steady rain"  | 150        | 58         | 76
  great_storm  | "the hundred-year storm" | 120        | 100        | 112
}

pub type Millimeters = Int where 0 <= it <= 1000

pub data Storm { kind: Kind, millimeters: Millimeters }

// The storm that cost the last chief the job.
pub const storm_before_term = Storm { kind: :downpour, millimeters: 62 }

const season_names: List<Text> = ["Spring", "Summer", "Fall", "Winter"]

pub fn season_name(season: Season) -> Text { "{season_names[season % 4]} of year {season / 4 + 1}" }

pub fn storm_in(number: u32, season: Season) -> Storm {
  var rng = random.stream(number, 2 + season)  // The town is founded from streams 0 and 1.
  kind: Kind = match season % 4 {
    _ if season == term_seasons - 1 => :great_storm
    0 => :soaker
    1 => :cloudburst
    2 => if rng.chance(0.7) { :downpour } else { :cloudburst }
    else => if rng.chance(0.5) { :downpour } else { :soaker }
  }

  Storm { kind, millimeters: rng.between(kind.least, kind.most) }
}

test "the great storm ends the term, and nothing before it comes close" (number: u32) {
  last = storm_in(number, term_seasons - 1)
  expect last.kind == :great_storm
  for season in 0..term_seasons - 1 {
    expect storm_in(number, season).millimeters + 20 < last.millimeters
  }
}

test season_name {
  0  => "Spring of year 1"
  11 => "Winter of year 3"
}
