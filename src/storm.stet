// Runs one season's water: the storm, the days of draining after it, and the dry weeks.
import ./grid { Spot, all_spots, spot_count }
import ./mixture { Mixture }
import ./plumbing {
  Layer, Link, Plumbing, hills, is_in, is_way_out, may_flow, may_pump, plumb, respects_seal,
  tank_at,
}
import ./town { Town }
import ./water { Basin, Liters }
import ./weather { Storm }

const storm_steps = 260  // These cover the longest rain, and the crest that follows it.
const dry_steps = 240

pub const liters_per_millimeter = 1000  // on one lot
pub const hill_lots = 70                // The hills catch as much rain as this many lots.

// What evaporates from each tank in a dry step. People run fans in their cellars.
table evaporation(layer: Layer) -> Liters {
  :surface => 60
  :ground  => 18
  :cellar  => 150
  :pipe    => 0
  :channel => 20
}

// What a storm left behind to be measured.
pub data Watermarks {
  peaks: List<Int>,  // the greatest depth in each tank, in micrometers

  // For each lot, its cellar's water now, and the main source of that water at its peak.
  mixtures: List<Mixture> = List.filled(spot_count, Mixture()),
  sources: List<Layer?> = List.filled(spot_count, none),
}

pub fn Watermarks.peak(self, layer: Layer, spot: Spot) -> Int {
  claim result == @peaks[70 * Int(layer) + 10 * spot.row + spot.column]

  @peaks[tank_at(layer, spot)]
}

// The way in that brought the most of a cellar's water at its peak, or none if more than that was
// left from before.
pub fn Watermarks.main_source(self, cellar: Spot) -> Layer? { @sources[cellar.index()] }

fn layer_of(tank: Size) -> Layer? { Layer.all.get(tank / spot_count) }

// `plumb` is proved to lay each link of a building's cellar with the cellar as `to`. So a backward
// flow is water leaving it, which doesn't change its mixture. A pit's link to its channel is laid
// the other way, but nothing reports where a pit's water came from.
fn Watermarks.note_flow(edit self, link: Link, liters: Int, total: Liters) {
  if liters > 0 and layer_of(link.to) == :cellar {
    source = layer_of(link.from) else panic("the hills feed only the ground")
    @mixtures[link.to % spot_count].add(source, liters, total)
  }
}

fn Watermarks.note_depth(edit self, tank: Size, depth: Int) {
  if depth <= @peaks[tank] { return }
  @peaks[tank] = depth
  if layer_of(tank) == :cellar {
    @sources[tank % spot_count] = @mixtures[tank % spot_count].main_source()
  }
}

// The liters that have fallen on one lot after this many steps.
fn fallen(storm: Storm, steps: Size) -> Liters {
  storm.millimeters * liters_per_millimeter * min(steps, storm.kind.steps) / storm.kind.steps
}

fn rain_for_a_step(edit basin: Basin, storm: Storm, step: Size) {
  claim basin.rained == old basin.rained + 140 * (fallen(storm, step + 1) - fallen(storm, step))

  liters = fallen(storm, step + 1) - fallen(storm, step)
  for done, spot in all_spots {
    invariant basin.rained == old basin.rained + done * liters

    basin.rain(tank_at(:surface, spot), liters)
  }

  basin.rain(hills, liters * hill_lots)
}

fn dry_for_a_step(edit basin: Basin) {
  claim Basin.evaporate.calls.size == 350
  claim before Basin.evaporate(_, at, _) { at == Basin.evaporate.calls.size }

  for layers_done, layer in Layer.all {
    invariant Basin.evaporate.calls.size == 70 * layers_done

    for done, spot in all_spots {
      invariant Basin.evaporate.calls.size == 70 * layers_done + done

      prove spot.index() == done and Int(layer) == layers_done
      basin.evaporate(tank_at(layer, spot), evaporation(layer))
    }
  }
}

fn move_for_a_step(edit basin: Basin, plumbing: Plumbing, edit marks: Watermarks) {
  claim basin.rained == old basin.rained
  claim if plumbing.pumps.is_empty() { Basin.pump never called }

  // Every pump runs once, at its full strength.
  claim Basin.pump.calls.size == plumbing.pumps.size
  claim every pump in plumbing.pumps { Basin.pump(_, pump.from, pump.to, pump.liters) called }

  // Each high-water mark rises to meet the water, and no further.
  claim marks.peaks.size == old marks.peaks.size
  claim every at, tank in basin.tanks {
    marks.peaks[at] == max((old marks.peaks)[at], tank.liters * tank.rise)
  }

  for link in plumbing.links {
    liters = basin.flow(link.from, link.to, link.gap)
    marks.note_flow(link, liters, basin.tanks[link.to].liters)
  }

  for outfall in plumbing.outfalls { basin.spill(outfall.from, outfall.gap) }
  for pump in plumbing.pumps { basin.pump(pump.from, pump.to, pump.liters) }
  for at, tank in basin.tanks { marks.note_depth(at, tank.depth()) }
}

pub fn run_season(edit basin: Basin, town: Town, storm: Storm) -> Watermarks {
  // Every millimeter puts 1,000 liters on each of 70 lots, and as much again on the hills.
  claim basin.rained == old basin.rained + storm.millimeters * 140_000

  // No mark is below the water that the season began with, or the water that it leaves.
  claim every at, tank in old basin.tanks { result.peaks[at] >= tank.liters * tank.rise }
  claim every at, tank in basin.tanks { result.peaks[at] >= tank.liters * tank.rise }

  // Rain lands outdoors.
  claim before Basin.rain(_, at, _) { is_in(:surface, at) or at == hills }

  // No work changes how fast a tank dries. The town's 350 take turns, 240 times over.
  claim Basin.evaporate.calls.size == 240 * 350
  claim before Basin.evaporate(_, at, _) { at == Basin.evaporate.calls.size % 350 }
  claim before Basin.evaporate(_, at, most) {
    every layer: Layer {
      if is_in(layer, at) { most == evaporation(layer) }
    }
  }

  // Only the cellars that have a pump are pumped, and that's in each of the 500 steps.
  claim if town.lots.all(lot => not lot.has_pump) { Basin.pump never called }
  claim before Basin.pump(_, from, to, liters) { may_pump(town, from, to, liters) }
  claim Basin.pump.calls.size == 500 * plumb(town).pumps.size

  // Whatever has been built, water leaves town only at the river, and never from a cellar.
  claim before Basin.spill(_, at, gap) { is_way_out(at, gap.sill) }

  // Water runs only where there's a way for it, and never through a seal, either in or out.
  claim before Basin.flow(_, a, b, _) { may_flow(town, a, b) }
  claim before Basin.flow(_, a, b, gap) {
    respects_seal(town, a, gap) and respects_seal(town, b, gap)
  }

  plumbing = plumb(town)
  var marks = Watermarks { peaks: basin.tanks.map(tank => tank.depth()) }
  for step in 0..storm_steps + dry_steps {
    invariant basin.rained == old basin.rained + 140 * fallen(storm, step)
    invariant Basin.pump.calls.size == step * plumbing.pumps.size
    invariant Basin.evaporate.calls.size == 350 * max(step - storm_steps, 0)

    if step < storm.kind.steps { rain_for_a_step(edit basin, storm, step) }
    if step >= storm_steps { dry_for_a_step(edit basin) }
    move_for_a_step(edit basin, plumbing, edit marks)
  }

  marks
}
