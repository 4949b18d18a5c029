import ../space { pixels }

// The bus drives from 360 to 686, and the hoist rises from 190 to 459.
const bus = Tray { carrier: :bus, home: pixels(360, 250) }
const hoist = Tray { carrier: :hoist, home: pixels(900, 190) }
const lane = Street { trays: [bus, hoist], plate: pixels(1200, 400) }

fn with_lanterns(x: Int, y: Int) -> Street {
  Street { ..lane, lanterns: [Lanterns { bottom: pixels(x, y), count: 2 }] }
}

fn with_spice(street: Street, x: Int, y: Int) -> Street {
  Street { ..street, garnishes: [Garnish { spice: :lime, at: pixels(x, y) }] }
}

test "lanterns hang clear of every rider, the gantry and the plate" {
  expect is_tidy(with_lanterns(500, 320)) and is_tidy(with_lanterns(1060, 250))
  expect not is_tidy(with_lanterns(500, 290))
  expect not is_tidy(with_lanterns(900, 520))
  expect not is_tidy(with_lanterns(1130, 380))
}

test "a spice is clear of every rider, and of the string above a lantern" {
  expect is_tidy(with_spice(with_lanterns(500, 320), 600, 600))
  expect not is_tidy(with_spice(with_lanterns(500, 320), 510, 600))
  expect not is_tidy(with_spice(lane, 900, 480))
}

test "no vehicle drives through the cart, another vehicle or the plate" {
  expect is_tidy(lane)
  expect not is_tidy(Street { ..lane, trays: [Tray { ..bus, home: pixels(300, 250) }] })
  expect not is_tidy(Street { ..lane, trays: [bus, Tray { ..hoist, home: pixels(800, 190) }] })
  expect not is_tidy(Street { ..lane, plate: pixels(990, 400) })
}

test "a bicycle may pass under a raised terrace, but not through a low one" {
  bicycle = Tray { carrier: :bicycle, home: pixels(1400, 175), lap: 480 }
  expect is_tidy(Street { trays: [bicycle], plate: pixels(1200, 335) })
  expect not is_tidy(Street { trays: [bicycle], plate: pixels(1200, 260) })
}
