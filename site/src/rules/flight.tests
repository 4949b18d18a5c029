import ./space { pixels }
import ./street { Lanterns }
import ./streets
import ./traffic { Tray, cycle }

// This rises 200 pixels, and is back at its first height after 100 ticks and 200 pixels.
const lob = Arc { from: pixels(100, 200), velocity: Vector { x: 200, y: 800 }, start: 0 }

fn street_with(trays: [Tray]) -> Street { Street { trays, plate: pixels(2000, 200) } }
fn held_at(x: Int, y: Int) -> Tray { Tray { carrier: :bystander, home: pixels(x, y) } }

test "an arc is a parabola" {
  expect lob.at(0) == pixels(100, 200)
  expect lob.at(50) == pixels(200, 400)
  expect lob.at(100) == pixels(300, 200)
}

test "with nothing to catch it, a jump falls to the road" {
  expect follow(street_with([]), lob) == Flight { arc: lob, ticks: 115, ending: :fell }
}

test "even the hardest jump from the top of the town, on the last tick, comes down" {
  top = Vector { x: 2 * town_limit, y: 2 * town_limit }
  arc = Arc { from: top, velocity: Vector { x: top_speed, y: top_speed }, start: space.last_tick }
  expect follow(street_with([held_at(300, 200)]), arc) == Flight { arc, ticks: 1711, ending: :fell }
}

test "a tray catches as far as its rim, and no further" {
  flight = follow(street_with([held_at(each(246, 300, 354), 200)]), lob)
  expect flight.ticks == 100 and flight.ending == :caught(0)
  expect follow(street_with([held_at(245, 200), held_at(355, 200)]), lob).ending == :fell
}

test "a fast jump is caught by the far rim, though it's past that by the end of the tick" {
  // These come down 47 pixels from the middle of the plate, and 46 from that of a bicycle's lid.
  (street, tray, toss, time, ending) = each(
    (streets.skytrain_road, 2, Toss { reach: 28, height: 29 }, 179, Ending.served),
    (streets.rush_hour, 1, Toss { reach: 23, height: 25 }, 217, Ending.caught(4)),
  )
  expect follow(street, Arc.from_tray(street, tray, toss, time)).ending == ending
}

test "a jump passes up through a tray, and lands on the higher of two" {
  trays = [held_at(120, 270), held_at(290, 200), held_at(290, 250)]
  expect follow(street_with(trays), lob).ending == :caught(2)
}

test "a moving tray catches where it will be, and not where it was" {
  arriving = Tray { carrier: :bus, home: pixels(300, 200), lap: 320, lead: 220 }
  expect follow(street_with([arriving]), lob).ending == :caught(0)
  expect follow(street_with([Tray { ..arriving, lead: 0 }]), lob).ending == :fell
}

test "the waiter wins a tie with a tray" {
  street = Street { trays: [held_at(300, 200)], plate: pixels(300, 200) }
  expect follow(street, lob).ending == :served
}

test "lanterns stop a jump that doesn't go over or under them" {
  (bottom, ending) =
    each((380, Ending.bumped), (401, Ending.served), (290, Ending.bumped), (282, Ending.served))
  lanterns = Lanterns { bottom: pixels(200, bottom), count: 2 }
  street = Street { trays: [], plate: pixels(300, 200), lanterns: [lanterns] }
  expect follow(street, lob).ending == ending
}

test "a bus stretches the toss, a bicycle folds it back, and a hoist makes it soar" {
  carriers = [traffic.Carrier.bus, :bicycle, :hoist, :bystander]
  street = street_with(carriers.map(carrier => Tray { carrier, home: pixels(600, 200) }))
  toss = Toss { reach: 10, height: 10 }
  expect Arc.from_wok(toss, 60).velocity == Vector { x: 140, y: 640 }
  expect Arc.from_tray(street, 0, toss, 60).velocity == Vector { x: 480, y: 640 }
  expect Arc.from_tray(street, 1, toss, 60).velocity == Vector { x: -120, y: 640 }
  expect Arc.from_tray(street, 2, toss, 60).velocity == Vector { x: 140, y: 920 }
  expect Arc.from_tray(street, 3, toss, 60).velocity == Vector { x: 140, y: 640 }
}

test "the same jump ends the same way a cycle later" (toss: Toss, time: u32) {
  street = street_with([Tray { carrier: :tuk_tuk, home: pixels(280, 200), lap: 192 }])
  now = follow(street, Arc.from_wok(toss, time))
  later = follow(street, Arc.from_wok(toss, Int(time) + cycle))
  expect (now.ticks, now.ending) == (later.ticks, later.ending)
}
