// Describes the town: what stands on each lot, what lies under it, and what's been built there.
import ./grid { Row, Spot, spot_count }

pub const main_street_row: Row = 3

pub type Use = home | shop | yard | street | channel

// The old bed is gravel. Its floods left silt on the lots beside it, and the rest is clay.
pub type Soil = gravel | silt | clay

pub type Pipe = narrow | wide

pub data Lot {
  use: Use,
  name: Text,
  soil: Soil,
  height: Int,        // of the surface above the river, in micrometers
  cellar_floor: Int,  // the same, and unused where there has never been a building
  drain: Pipe? = none,
  has_hole: Bool = false,
  is_sealed: Bool = false,
  has_pump: Bool = false,
  has_pit: Bool = false,  // which is the cellar of a building that was pulled down
}

pub fn Lot.has_cellar(self) -> Bool { @use is :home | :shop }
pub fn Lot.can_take_drain(self) -> Bool { @drain is not none or @use == :channel }

// All that the player may be told about the soil comes from here.
pub fn Lot.known_soil(self) -> Soil? {
  claim (result is none) == (not @has_hole and @use != :channel)
  claim if result is some(soil) { soil == @soil }

  if @has_hole or @use == :channel { @soil } else { none }
}

pub data Town {
  lots: List<Lot>,
  bed: List<Spot>,  // the stream's old course, from the hills down to the river
} where lots.size == spot_count

pub fn Town.at(self, spot: Spot) -> edit Lot { @lots[spot.index()] }
