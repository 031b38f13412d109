import ./founding { found }
import ./samples { busy_town, lot_named }

fn Plumbing.joins(self, a: Size, b: Size) -> Bool {
  @links.any(link => (link.from, link.to) == (a, b) or (link.from, link.to) == (b, a))
}

fn Plumbing.sills_into_cellar(self, spot: Spot) -> List<Int> {
  @links.filter(link => link.to == tank_at(:cellar, spot)).map(link => link.gap.sill).sorted()
}

fn first_home(town: Town) -> Spot {
  all_spots.first_where(spot => town.at(spot).use == :home) else panic("a town has homes")
}

test "every tank has its own number, and every link joins two of them" (number: u32) {
  town = found(number)
  expect new_basin(town).tanks.size == tank_count
  expect Set.of(Layer.all.flat_map(layer => all_spots.map(spot => tank_at(layer, spot)))).size
    == hills
  for link in plumb(town).links {
    expect link.from != link.to and link.from < tank_count and link.to < tank_count
  }
}

test "a new town has no pumps, and drains only at the river" (number: u32) {
  plumbing = plumb(found(number))
  expect plumbing.pumps.is_empty()
  for outfall in plumbing.outfalls { expect all_spots[outfall.from % spot_count].is_by_river() }
}

test "whatever is built, each layer but the cellars has its way out, at the river" (number: u32) {
  town = busy_town(number)
  var expected = List<Size>()
  for row in 0..7 {
    spot = Spot { column: 9, row }
    expected += [tank_at(:surface, spot), tank_at(:ground, spot)]
    if town.at(spot).drain is not none { expected.push(tank_at(:pipe, spot)) }
    if town.at(spot).use == :channel { expected.push(tank_at(:channel, spot)) }
  }

  outfalls = plumb(town).outfalls
  expect outfalls.map(outfall => outfall.from).sorted() == expected.sorted()
  expect outfalls.all(outfall => outfall.gap.sill >= 0)  // The river's level is 0.
}

test "the old bed never runs uphill, and ends above the river" (number: u32) {
  town = found(number)
  floors = town.bed.map(spot => channel_floor(town.at(spot), spot))
  expect floors.reversed().is_sorted() and floors.all(floor => floor > 0)
}

test "a pump empties onto the ground, unless there's a drain or a channel" {
  var town = found(1)
  home = first_home(town)
  town.at(home).has_pump = true
  expect plumb(town).pumps.map(pump => pump.to) == [tank_at(:surface, home)]

  town.at(home).drain = :narrow
  expect plumb(town).pumps.map(pump => pump.to) == [tank_at(:pipe, home)]

  next_door = home.neighbors()[0]
  town.at(next_door).use = :channel
  expect plumb(town).pumps.map(pump => pump.to) == [tank_at(:channel, next_door)]
}

test "surface water runs down the steps above 6 cm, or 30 cm with a seal that's 90 cm high" {
  var town = found(1)
  home = first_home(town)
  Lot { height, cellar_floor, .. } = copy town.at(home)
  expect plumb(town).sills_into_cellar(home) == [cellar_floor, height + 60_000]

  town.at(home).is_sealed = true
  expect plumb(town).sills_into_cellar(home) == [cellar_floor + 900_000, height + 300_000]
}

test "a shop's floor drain runs to Main Street's sewer, unless it has its own drain" {
  var town = found(1)
  shop = lot_named(each("F3", "F5"))
  (cellar, sewer) = (tank_at(:cellar, shop), tank_at(:pipe, lot_named("F4")))
  expect plumb(town).joins(sewer, cellar) and not plumb(town).joins(tank_at(:pipe, shop), cellar)

  town.at(shop).drain = :narrow
  expect plumb(town).joins(tank_at(:pipe, shop), cellar) and not plumb(town).joins(sewer, cellar)
}

test "the hills feed the whole bed, and neighbors share the layers that both have" (number: u32) {
  town = busy_town(number)
  plumbing = plumb(town)
  for spot in all_spots {
    expect plumbing.joins(hills, tank_at(:ground, spot)) == town.bed.has(spot)
    for near in spot.neighbors() {
      lots = [town.at(spot), town.at(near)]
      joined = Layer.all.filter(layer => plumbing.joins(tank_at(layer, spot), tank_at(layer, near)))
      expect joined.has(:surface) and joined.has(:ground) and not joined.has(:cellar)
      expect joined.has(:channel) == lots.all(lot => lot.use == :channel)
      expect joined.has(:pipe)
        == (lots.any(lot => lot.drain is not none)
          and lots.all(lot => lot.drain is not none or lot.use == :channel))
    }
  }
}

test "a lot's layers are joined by what stands on it, and by its drain" (number: u32) {
  (first, town) = (found(number), busy_town(number))
  plumbing = plumb(town)
  for spot in all_spots {
    lot = town.at(spot)
    (has_drain, is_open) = (lot.drain is not none, lot.use == :channel)
    is_beside_drain = spot.neighbors().any(near => town.at(near).drain is not none)
    ways: List<(Layer, Layer, Bool)> = [
      (:surface, :ground, true),
      (:surface, :cellar, lot.has_cellar()),
      (:surface, :pipe, has_drain),
      (:surface, :channel, is_open),
      (:ground, :cellar, lot.has_cellar()),
      (:ground, :pipe, has_drain and lot.use != :street),
      (:ground, :channel, is_open),
      (:cellar, :pipe, lot.has_cellar() and has_drain and not lot.is_sealed),
      (:cellar, :channel, is_open and first.at(spot).has_cellar()),
      (:pipe, :channel, is_open and (has_drain or is_beside_drain)),
    ]

    for (a, b, is_joined) in ways {
      expect plumbing.joins(tank_at(a, spot), tank_at(b, spot)) == is_joined
    }
  }
}

// Levels are measured from these floors, so "lower" means nothing if they're wrong.
test "each tank lies where its lot says, and only the ground starts wet" (number: u32, spot: Spot) {
  town = found(number)
  lot = town.at(spot)
  tanks = new_basin(town).tanks
  [surface, ground, cellar, pipe, channel] =
    Layer.all.map(layer => tanks[tank_at(layer, spot)]) else panic("there are five layers")
  expect surface.floor == lot.height and cellar.floor == lot.cellar_floor
  expect ground.floor < pipe.floor < cellar.floor < surface.floor < tanks[hills].floor
  expect ground.floor < ground.level() < cellar.floor
  expect [surface, cellar, pipe, channel, tanks[hills]].all(tank => tank.liters == 0)

  // A channel is deep on the old bed, and a mere ditch elsewhere.
  expect if lot.soil == :gravel { channel.floor < pipe.floor } else { channel.floor > cellar.floor }
}

test "a seal closes the floor drain" {
  var town = found(1)
  home = first_home(town)
  town.at(home).drain = :narrow
  expect plumb(town).joins(tank_at(:pipe, home), tank_at(:cellar, home))

  town.at(home).is_sealed = true
  expect not plumb(town).joins(tank_at(:pipe, home), tank_at(:cellar, home))
}
