// Turns a town into tanks, and the gaps between them.
//
// Each lot has a tank in every layer from the start, whether or not it's in use. Building something
// only changes the gaps, so it can't make or destroy water.
import ./founding { valley_floor }
import ./grid { Spot, all_spots, columns, spot_count }
import ./town { Lot, Pipe, Soil, Town, main_street_row }
import ./water { Basin, Drag, Gap, Liters, Rise, Tank, centimeter }

pub type Layer = surface | ground | cellar | pipe | channel

pub fn tank_at(layer: Layer, spot: Spot) -> Size {
  claim is_in(layer, result) and lot_of(result) == spot.index()
  claim column_of(result) == spot.column and row_of(result) == spot.row

  Int(layer) * spot_count + spot.index()
}

// These say where a tank is, from its number.
pub spec fn is_in(layer: Layer, tank: Int) -> Bool {
  Int(layer) * spot_count <= tank < (Int(layer) + 1) * spot_count
}

pub spec fn lot_of(tank: Int) -> Int { tank % spot_count }
spec fn column_of(tank: Int) -> Int { lot_of(tank) % columns }
spec fn row_of(tank: Int) -> Int { lot_of(tank) / columns }

// Says that two tanks are on one lot, or on lots that share a side.
pub spec fn are_close(a: Int, b: Int) -> Bool {
  a < hills
    and b < hills
    and (column_of(a) - column_of(b)).abs() + (row_of(a) - row_of(b)).abs() <= 1
}

// Water may leave town from column J, which is on the river bank, and never from a cellar. Below
// ground, its way out is no lower than the river, whose level is 0.
pub spec fn is_way_out(tank: Int, sill: Int) -> Bool {
  tank < hills
    and column_of(tank) == 9
    and not is_in(:cellar, tank)
    and (is_in(:surface, tank) or sill >= 0)
}

// The hills around town come after the five layers. They feed the old bed at its head, and through
// small springs all along it.
pub const hills = 5 * spot_count
pub const tank_count = hills + 1

pub const seal_height = 90 * centimeter
const doorstep = 6 * centimeter
const sealed_doorstep = 30 * centimeter
const hills_floor = 1000 * centimeter

data Seepage {
  rise: Rise,      // of the water table, which is quick where the soil has little room
  sideways: Drag,  // from the middle of the lot to its edge
  inward: Drag,    // into a cellar or a drain
  downward: Drag,  // from the surface
}

table seepage(soil: Soil) -> Seepage {
  :gravel => Seepage { rise: 8, sideways: 0, inward: 150, downward: 10 }
  :silt   => Seepage { rise: 18, sideways: 300, inward: 300, downward: 40 }
  :clay   => Seepage { rise: 20, sideways: 3000, inward: 4000, downward: 200 }
}

table pipe_drag(pipe: Pipe) -> Drag {
  :narrow => 150
  :wide   => 0
}

// Diggers can follow the loose fill down to the old bed. Anywhere else they soon hit hardpan.
fn channel_floor(lot: Lot, spot: Spot) -> Int {
  if lot.soil == :gravel { return valley_floor(spot.column) - 280 * centimeter }
  lot.height - 80 * centimeter
}

fn pipe_floor(spot: Spot) -> Int {
  valley_floor(spot.column) + (8 * (spot.row - main_street_row).abs() - 255) * centimeter
}

fn new_tank(layer: Layer, lot: Lot, spot: Spot) -> Tank {
  match layer {
    :surface => Tank { floor: lot.height, rise: if lot.use == :street { 5 } else { 3 } }
    :ground => {
      rise = seepage(lot.soil).rise
      floor = valley_floor(spot.column) - 400 * centimeter
      Tank { floor, rise, liters: 160 * centimeter / rise }
    }
    :cellar => Tank { floor: lot.cellar_floor, rise: 8 }
    :pipe => Tank { floor: pipe_floor(spot), rise: 25 }
    :channel => Tank { floor: channel_floor(lot, spot), rise: 8 }
  }
}

pub fn new_basin(town: Town) -> Basin {
  var tanks = List<Tank>()
  for layer in Layer.all {
    for spot in all_spots { tanks.push(new_tank(layer, town.at(spot), spot)) }
  }

  tanks.push(Tank { floor: hills_floor, rise: 1 })
  Basin(tanks)
}

pub data Link { from: Size, to: Size, gap: Gap }
pub data Outfall { from: Size, gap: Gap }
pub data Pump { from: Size, to: Size, liters: Liters }

pub type Plumbing {
  pub readonly links: List<Link> = [],
  pub readonly outfalls: List<Outfall> = [],
  pub readonly pumps: List<Pump> = [],
}
  // No work, not even a seal, gives water a new way out of town.
  claim every outfall in @outfalls { is_way_out(outfall.from, outfall.gap.sill) }

// Every floor in town is above this, so it holds nothing back.
const no_sill = -1000 * centimeter

fn Plumbing.link(edit self, from: Size, to: Size, drag: Drag, sill: Int = no_sill) {
  @links.push(Link { from, to, gap: Gap { sill, drag } })
}

fn Plumbing.outfall(edit self, from: Size, drag: Drag, sill: Int = 0) {
  proved require is_way_out(from, sill)

  @outfalls.push(Outfall { from, gap: Gap { sill, drag } })
}

// A seal's walls go deep, and stand in the groundwater's way.
fn sideways_drag(lot: Lot) -> Drag {
  seepage(lot.soil).sideways + if lot.is_sealed { 15 } else { 0 }
}

// Where a street or the river wall crosses the bed, its foundations are a dam with this crest.
fn foundation_crest(spot: Spot) -> Int { valley_floor(spot.column) - 205 * centimeter }

fn Plumbing.join_layers(edit self, town: Town, spot: Spot) {
  lot = town.at(spot)
  surface = tank_at(:surface, spot)
  ground = tank_at(:ground, spot)
  cellar = tank_at(:cellar, spot)
  pipe = tank_at(:pipe, spot)
  channel = tank_at(:channel, spot)
  soil = seepage(lot.soil)
  paving = match lot.use {
    :yard | :channel => 1
    :home | :shop => 3
    :street => 10
  }

  @link(surface, ground, soil.downward * paving, lot.height)
  if lot.has_cellar() {
    seal = if lot.is_sealed { seal_height } else { 0 }
    @link(ground, cellar, soil.inward, lot.cellar_floor + seal)
    @link(surface, cellar, 40, lot.height + if lot.is_sealed { sealed_doorstep } else { doorstep })
  }

  if lot.drain is not none {
    @link(surface, pipe, if lot.use == :street { 10 } else { 40 }, lot.height)

    // A street's sewer is solid pipe, but a drain on a lot is laid to take in groundwater too.
    if lot.use != :street { @link(ground, pipe, soil.inward, pipe_floor(spot)) }
  }

  if lot.use == :channel {
    @link(surface, channel, 0, lot.height)
    @link(ground, channel, soil.sideways + 70, channel_floor(lot, spot))
    if lot.has_pit { @link(cellar, channel, 0, lot.cellar_floor) }

    // A neighbor's drain runs on into the lot, to meet the channel.
    if lot.drain is not none or spot.neighbors().any(near => feeds(town.at(near), lot)) {
      @link(pipe, channel, 60, pipe_floor(spot))
    }
  }
}

fn Plumbing.join_neighbors(edit self, town: Town, here: Spot, there: Spot) {
  (a, b) = (town.at(here), town.at(there))
  is_road = a.use == :street and b.use == :street
  runoff_drag = if is_road { 4 } else { 20 }
  @link(tank_at(:surface, here), tank_at(:surface, there), runoff_drag, max(a.height, b.height))

  drag = sideways_drag(a) + sideways_drag(b)
  if a.use == :street or b.use == :street {
    @link(tank_at(:ground, here), tank_at(:ground, there), drag + 10, foundation_crest(there))
  } else {
    @link(tank_at(:ground, here), tank_at(:ground, there), drag)
  }

  if a.use == :channel and b.use == :channel {
    sill = max(channel_floor(a, here), channel_floor(b, there))
    @link(tank_at(:channel, here), tank_at(:channel, there), 0, sill)
  }

  if feeds(a, b) or feeds(b, a) {
    drag_of_pipes = pipe_drag(a.drain else :wide) + pipe_drag(b.drain else :wide)
    sill = max(pipe_floor(here), pipe_floor(there))
    @link(tank_at(:pipe, here), tank_at(:pipe, there), drag_of_pipes / 2, sill)
  }
}

fn feeds(lot: Lot, next_door: Lot) -> Bool { lot.drain is not none and next_door.can_take_drain() }

// Returns the lot whose pipe a cellar's floor drain runs to. Shops are on Main Street's sewer.
fn floor_drain(lot: Lot, spot: Spot) -> Spot? {
  if not lot.has_cellar() or lot.is_sealed { return none }
  if lot.drain is not none { return spot }
  if lot.use == :shop { Spot { column: spot.column, row: main_street_row } } else { none }
}

// A pump uses the lot's own drain or a channel next door. Otherwise it empties onto the ground.
fn pump_outlet(town: Town, spot: Spot) -> Size {
  claim are_close(tank_at(:cellar, spot), result) and not is_in(:cellar, result)

  if spot.neighbors().first_where(near => town.at(near).use == :channel) is some(near) {
    return tank_at(:channel, near)
  }

  tank_at(if town.at(spot).drain is none { :surface } else { :pipe }, spot)
}

fn Plumbing.join_river(edit self, lot: Lot, spot: Spot) {
  proved require spot.is_by_river()

  @outfall(tank_at(:surface, spot), 4, lot.height + 3 * centimeter)
  @outfall(tank_at(:ground, spot), sideways_drag(lot) + 35, foundation_crest(spot))
  if lot.drain is some(pipe) { @outfall(tank_at(:pipe, spot), pipe_drag(pipe) + 25) }
  if lot.use == :channel { @outfall(tank_at(:channel, spot), 5) }
}

// A pump lifts up to 800 liters a step from a cellar that has one, to the same lot or the next.
pub spec fn may_pump(town: Town, from: Int, to: Int, liters: Int) -> Bool {
  is_in(:cellar, from)
    and town.lots[lot_of(from)].has_pump
    and liters == 800
    and are_close(from, to)
    and not is_in(:cellar, to)
}

spec fn Plumbing.pumps_on(self, lot: Int) -> Int { @pumps.count(pump => lot_of(pump.from) == lot) }

spec fn is_spring(town: Town, a: Int, b: Int) -> Bool {
  a == hills and is_in(:ground, b) and town.bed.any(spot => spot.index() == lot_of(b))
}

spec fn is_shop_drain(town: Town, a: Int, b: Int) -> Bool {
  is_in(:pipe, a)
    and row_of(a) == main_street_row
    and column_of(a) == column_of(b)
    and is_in(:cellar, b)
    and town.lots[lot_of(b)].use == :shop
}

// A gap is within a lot or leads to the next one. The only others are between the hills and the old
// bed, and between Main Street's sewer and a shop.
pub spec fn may_flow(town: Town, a: Int, b: Int) -> Bool {
  are_close(a, b) or is_spring(town, a, b) or is_shop_drain(town, a, b)
}

// If the tank is a sealed cellar, then water crosses this gap only above the seal or the doorstep.
pub spec fn respects_seal(town: Town, tank: Int, gap: Gap) -> Bool {
  lot = town.lots[lot_of(tank)]
  if is_in(:cellar, tank) and lot.has_cellar() and lot.is_sealed {
    gap.sill >= min(lot.cellar_floor + 90 * centimeter, lot.height + 30 * centimeter)
  } else {
    true
  }
}

// Water crosses a link either way, but a building's cellar is always its `to`, and never its
// `from`. `Watermarks.note_flow` relies on that to see all the water that comes in.
spec fn starts_outside_cellars(town: Town, link: Link) -> Bool {
  not (is_in(:cellar, link.from) and town.lots[lot_of(link.from)].has_cellar())
}

spec fn Plumbing.fits(self, town: Town) -> Bool {
  every link in @links {
    may_flow(town, link.from, link.to)
      and respects_seal(town, link.from, link.gap)
      and respects_seal(town, link.to, link.gap)
      and starts_outside_cellars(town, link)
  }
}

pub fn plumb(town: Town) -> Plumbing {
  claim result.fits(town)
  claim if town.lots.all(lot => not lot.has_pump) { result.pumps.is_empty() }
  claim every pump in result.pumps { may_pump(town, pump.from, pump.to, pump.liters) }

  // Each cellar that has a pump has just one.
  claim every at in 0..spot_count {
    result.pumps_on(at) == if town.lots[at].has_pump { 1 } else { 0 }
  }

  var plumbing = Plumbing {}
  for at, spot in town.bed {
    plumbing.link(hills, tank_at(:ground, spot), if at == 0 { 200 } else { 1200 }, hills_floor)
  }

  for done, spot in all_spots {
    invariant plumbing.fits(town)
    invariant every at in 0..spot_count {
      plumbing.pumps_on(at) == if at < done and town.lots[at].has_pump { 1 } else { 0 }
    }

    prove spot.index() == done
    lot = town.at(spot)
    plumbing.join_layers(town, spot)
    for near in spot.neighbors() {
      if near.index() > spot.index() { plumbing.join_neighbors(town, spot, near) }
    }

    if floor_drain(lot, spot) is some(outlet) {
      plumbing.link(tank_at(:pipe, outlet), tank_at(:cellar, spot), 400, lot.cellar_floor)
    }

    if spot.is_by_river() { plumbing.join_river(lot, spot) }
    if lot.has_pump {
      plumbing.pumps.push(Pump {
        from: tank_at(:cellar, spot),
        to: pump_outlet(town, spot),
        liters: 800,
      })
    }
  }

  plumbing
}
