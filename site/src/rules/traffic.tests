import ./space { pixels }

const bus = Tray { carrier: :bus, home: pixels(300, 250), lap: 320 }

test "a bus drives out, turns, and comes home" {
  expect bus.at(0) == pixels(300, 250)

  // Half a lap is 160 ticks. Braking costs 24 of them, which leaves 136 at 3.4 pixels each.
  expect bus.at(160) == Vector { x: 76240, y: 25000 }
  expect bus.far_end() == bus.at(160)
  expect bus.at(320) == bus.home
  expect bus.motion(80) == Vector { x: 340 }
  expect bus.motion(240) == Vector { x: -340 }
}

test "a bicycle sets off toward the wok, a hoist rises, and a bystander stays put" {
  expect Tray { ..bus, carrier: :bicycle }.motion(80) == Vector { x: -260 }
  expect Tray { ..bus, carrier: :hoist }.motion(80) == Vector { y: 280 }
  expect Tray { ..bus, carrier: :bystander }.at(80) == bus.home
}

test "a lead puts a vehicle further along its route" {
  expect Tray { ..bus, lead: 50 }.at(10) == bus.at(60)
}

test "no tray lurches, even as it turns or starts a new lap" {
  tray = Tray { ..bus, carrier: each(Carrier.all), lap: each(192, 240, 320, 480) }
  for time in 0..cycle {
    change = tray.motion(time + 1).minus(tray.motion(time))
    expect change.x.abs() <= 21 and change.y.abs() <= 21
  }
}
