// Holds all the water in the world, and is the only module that can move any.
//
// Volumes are whole liters and levels are whole micrometers, so nothing is lost to rounding.

pub type Liters = Int where it >= 0

// How far one liter raises a tank's level. It's 1 for a tank of 1,000 square meters.
pub type Rise = Int where it >= 1

// How much difference in level it takes to push one liter through a gap in one step.
pub type Drag = Int where it >= 0

pub const millimeter = 1000
pub const centimeter = 10_000

// Anything that holds water, such as a cellar, a length of pipe or the ground under a lot.
pub data Tank { floor: Int, rise: Rise, liters: Liters = 0 }

pub fn Tank.depth(self) -> Int { @liters * @rise }
pub fn Tank.level(self) -> Int { @floor + @depth() }

// A way between two tanks. Water can cross it in either direction, once it's above the sill.
pub data Gap { sill: Int, drag: Drag }

pub type Basin {
  pub readonly tanks: List<Tank>,
  pub readonly rained: Liters = 0,
  pub readonly evaporated: Liters = 0,
  pub readonly carried_out: Liters = 0,
}
  // All rain is accounted for.
  claim @rained == @tanks.sum(tank => tank.liters) + @evaporated + @carried_out

// Whatever the tanks already hold counts as earlier rain.
pub fn Basin.new(take tanks: List<Tank>) -> Basin {
  Basin { rained: tanks.sum(tank => tank.liters), tanks }
}

pub fn Basin.stored(self) -> Int {
  claim result == @rained - @evaporated - @carried_out

  @tanks.sum(tank => tank.liters)
}

// Says that tank `at` gained `liters`, which may be negative, and kept its shape.
spec fn gained(before: [Tank], after: [Tank], at: Int, liters: Int) -> Bool {
  0 <= at < before.size
    and after.size == before.size
    and after[at].liters == before[at].liters + liters
    and after[at].floor == before[at].floor
    and after[at].rise == before[at].rise
}

spec fn same_elsewhere(before: [Tank], after: [Tank], a: Int, b: Int) -> Bool {
  after.size == before.size
    and every at in 0..before.size { at == a or at == b or after[at] == before[at] }
}

spec fn height(tank: Tank) -> Int { tank.floor + tank.liters * tank.rise }

pub fn Basin.rain(edit self, at: Size, liters: Liters) {
  require at < @tanks.size
  claim gained(old @tanks, @tanks, at, liters) and same_elsewhere(old @tanks, @tanks, at, at)
  claim @rained == old @rained + liters

  @tanks[at].liters += liters
  @rained += liters
}

pub fn Basin.evaporate(edit self, at: Size, most: Liters) {
  require at < @tanks.size
  claim @evaporated == old @evaporated + min(most, (old @tanks)[at].liters)
  claim gained(old @tanks, @tanks, at, old @evaporated - @evaporated)
  claim same_elsewhere(old @tanks, @tanks, at, at)

  liters = min(most, @tanks[at].liters)
  @tanks[at].liters -= liters
  @evaporated += liters
}

// Returns what leaves `source` in one step, toward water at `level` that rises by `rise` for each
// liter. Counting both tanks' rise as drag is what stops the water from overshooting.
fn outflow(source: Tank, gap: Gap, level: Int, rise: Size) -> Liters {
  claim result <= source.liters
  claim if result > 0 {
    height(source) - result * source.rise >= level + result * rise
  }

  claim if result > 0 { height(source) - result * source.rise >= gap.sill }

  head = source.level() - max(level, max(gap.sill, source.floor))
  if head <= 0 { 0 } else { head / (source.rise + rise + gap.drag) }
}

// Lets water cross a gap for one step. Returns what went from `a` to `b`, which is negative if it
// went the other way.
pub fn Basin.flow(edit self, a: Size, b: Size, gap: Gap) -> Int {
  require a < @tanks.size, b < @tanks.size, a != b
  claim gained(old @tanks, @tanks, a, -result) and gained(old @tanks, @tanks, b, result)
  claim same_elsewhere(old @tanks, @tanks, a, b)

  // Water moves toward the lower level, and never so far that the levels cross.
  claim if result > 0 { height((old @tanks)[a]) > height((old @tanks)[b]) }
  claim if result < 0 { height((old @tanks)[b]) > height((old @tanks)[a]) }
  claim if result > 0 { height(@tanks[a]) >= max(height(@tanks[b]), gap.sill) }
  claim if result < 0 { height(@tanks[b]) >= max(height(@tanks[a]), gap.sill) }

  first = @tanks[a]
  second = @tanks[b]
  liters = if first.level() > second.level() {
    Int(outflow(first, gap, second.level(), second.rise))
  } else {
    -outflow(second, gap, first.level(), first.rise)
  }

  @tanks[a].liters -= liters
  @tanks[b].liters += liters
  liters
}

// Lets water leave town for one step, into a river whose level is the gap's sill.
pub fn Basin.spill(edit self, at: Size, gap: Gap) {
  require at < @tanks.size
  claim gained(old @tanks, @tanks, at, old @carried_out - @carried_out)
  claim same_elsewhere(old @tanks, @tanks, at, at)
  claim @carried_out >= old @carried_out
  claim if @carried_out > old @carried_out { height(@tanks[at]) >= gap.sill }

  liters = outflow(@tanks[at], gap, gap.sill, 0)
  @tanks[at].liters -= liters
  @carried_out += liters
}

// This is the only way to move water uphill.
pub fn Basin.pump(edit self, from: Size, to: Size, most: Liters) {
  require from < @tanks.size, to < @tanks.size, from != to
  claim gained(old @tanks, @tanks, to, min(most, (old @tanks)[from].liters))
  claim gained(old @tanks, @tanks, from, -min(most, (old @tanks)[from].liters))
  claim same_elsewhere(old @tanks, @tanks, from, to)

  liters = min(most, @tanks[from].liters)
  @tanks[from].liters -= liters
  @tanks[to].liters += liters
}
