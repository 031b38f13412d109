const wide_open = Gap { sill: 0, drag: 0 }

fn two_tanks(first: Liters, second: Liters) -> Basin {
  Basin([Tank { floor: 0, rise: 1, liters: first }, Tank { floor: 100, rise: 4, liters: second }])
}

fn Basin.contents(self) -> List<Int> { @tanks.map(tank => Int(tank.liters)) }

test "an open gap evens out two levels, whichever way it's named" {
  var basin = two_tanks(600, 0)
  expect basin.flow(0, 1, wide_open) == 100
  expect basin.tanks[0].level() == 500 and basin.tanks[1].level() == 500
  expect basin.flow(0, 1, wide_open) == 0

  var other = two_tanks(600, 0)
  expect other.flow(1, 0, wide_open) == -100
}

test "drag slows the water, and a sill holds it back" {
  var basin = two_tanks(600, 0)
  expect basin.flow(0, 1, Gap { sill: 600, drag: 0 }) == 0
  expect basin.flow(0, 1, Gap { sill: 0, drag: 45 }) == 10
}

test "an empty tank gives nothing, however high it is" {
  var basin = two_tanks(0, 0)
  expect basin.flow(0, 1, wide_open) == 0
}

test "a pump lifts only what's there" {
  var basin = two_tanks(30, 500)
  basin.pump(0, 1, 50)
  expect basin.contents() == [0, 530]
}

test "rain is stored, evaporated or carried out" {
  var basin = two_tanks(0, 0)
  basin.rain(0, 1000)
  basin.spill(0, Gap { sill: 400, drag: 1 })
  basin.evaporate(0, 50)
  basin.evaporate(1, 50)
  expect (basin.rained, basin.stored(), basin.evaporated, basin.carried_out) == (1000, 650, 50, 300)
}

test "the river takes nothing from below its own level" {
  var basin = two_tanks(300, 0)
  basin.spill(0, Gap { sill: 400, drag: 0 })
  expect basin.carried_out == 0
}
