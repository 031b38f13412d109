// Follows where the water in one cellar came from. Water that leaves takes its share of each
// source, so only water that comes in changes the mixture.
import ./plumbing { Layer }

const whole = 1_000_000_000

// Each layer's share of the whole. What a cellar begins the season with counts as its own.
pub type Mixture {
  shares: List<Int> = Layer.all.map(layer => if layer == :cellar { whole } else { 0 }),
}

pub fn Mixture.new() -> Mixture { Mixture {} }

// Records that `liters` came in from `source`, after which the cellar held `total`.
pub fn Mixture.add(edit self, source: Layer, liters: Int, total: Int) {
  require 0 < liters <= total

  for edit share in @shares { share = share * (total - liters) / total }
  @shares[Int(source)] += whole * liters / total
}

// Returns none if the largest share was left from before.
pub fn Mixture.main_source(self) -> Layer? {
  source = Layer.all.max_by(layer => @shares[Int(layer)]) else panic("there are layers")
  if source == :cellar { none } else { source }
}

test "old water is the main source until more has come in than is left of it" {
  var mixture = Mixture()
  mixture.add(:ground, 49, 100)
  expect mixture.main_source() is none

  mixture.add(:ground, 3, 103)
  expect mixture.main_source() == :ground
}

test "water that has gone again doesn't count" {
  var mixture = Mixture()
  mixture.add(:ground, 5000, 5000)
  mixture.add(:pipe, 30, 50)
  expect mixture.main_source() == :pipe
}
