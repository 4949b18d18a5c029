import ./promises
import ./space { pixels }
import ./street { Garnish, Lanterns }
import ./traffic { Tray }

// This toss stays up for 80 ticks, and covers 160 pixels on the level.
const lob = Toss { reach: 16, height: 10 }

fn two_hops() -> Game {
  bystander = Tray { carrier: :bystander, home: pixels(350, 215) }
  garnishes = [
    Garnish { spice: :garlic, at: pixels(210, 300) },
    Garnish { spice: :chilli, at: pixels(430, 379) },
    Garnish { spice: :lime, at: pixels(430, 380) },
  ]
  var game = Game(Street { trays: [bystander], plate: pixels(510, 215), garnishes })
  game.aim(lob)
  game
}

fn Game.wait(edit self, ticks: Int) {
  for _ in 0..ticks { @tick() }
}

test "the same toss, twice over, reaches the plate" {
  var game = two_hops()
  game.go()
  game.wait(80)
  expect game.place == :riding(0)
  game.wait(500)
  game.go()
  game.wait(40)
  expect game.position() == pixels(430, 343)
  game.wait(40)
  expect game.place == :on_plate
}

test "neither aiming nor going again changes a jump that has begun" {
  var game = two_hops()
  game.go()
  game.wait(30)
  game.aim(Toss { reach: 30, height: 30 })
  game.go()
  game.wait(50)
  game.aim(Toss { reach: 1, height: 1 })
  expect game.place == :riding(0) and game.toss == lob
}

test "a fall returns to the wok, with the toss as it was" {
  var game = two_hops()
  game.aim(Toss { ..lob, reach: 1 })
  game.go()
  game.wait(99)
  expect game.place is :returning(_, _)
  game.wait(return_ticks)
  expect game.place == :in_wok and game.toss == Toss { ..lob, reach: 1 }
}

test "a bump returns to the wok too, whatever is pressed on the way" {
  // The hop reaches the lanterns' near side, at 244 pixels, on its 27th tick.
  lanterns = Lanterns { bottom: pixels(270, 300), count: 1 }
  var game = Game(Street { ..two_hops().street, lanterns: [lanterns] })
  game.aim(lob)
  expect game.preview()?.ending == :bumped
  fallen = promises.after_fall(game, Toss {})
  expect (fallen.place, fallen.toss, fallen.time) == (Place.in_wok, lob, 27 + return_ticks)
}

test "a spice is gathered once, by a jump that comes within 36 pixels of it" {
  var game = two_hops()
  game.go()
  game.wait(80)
  expect game.seasoning == [:garlic]
  flight = game.preview() else panic("there's a jump from a tray")
  expect game.street.garnishes.map(garnish => flight.gathers(garnish)) == [false, true, false]
  game.go()
  game.wait(200)
  expect game.seasoning == [:garlic, :chilli]
}

test "the preview rings only the spices that the jump would add" {
  var game = two_hops()
  expect game.ringed().map(garnish => garnish.spice) == [:garlic]
  game.go()
  expect game.ringed().is_empty()
  game.wait(80)
  expect game.ringed().map(garnish => garnish.spice) == [:chilli]
}

test "a spice that's been gathered isn't ringed again" {
  // This toss covers 40 pixels, so its first two jumps both pass the garlic.
  lid = Tray { carrier: :bystander, home: pixels(230, 215) }
  var game = Game(Street { ..two_hops().street, trays: [lid] })
  game.aim(Toss { ..lob, reach: 1 })
  game.go()
  game.wait(80)
  flight = game.preview() else panic("there's a jump from a tray")
  expect flight.gathers(game.street.garnishes[0]) and game.ringed().is_empty()
}

test "spices are put back after a fall" {
  var game = two_hops()
  game.aim(Toss { ..lob, reach: 1 })
  game.go()
  game.wait(60)
  expect game.seasoning == [:garlic]
  game.wait(120)
  expect game.place == :in_wok and game.seasoning.is_empty()
}

test "every jump of a game passes through the points of its preview" (toss: Toss, waits: [u8; 4]) {
  trays = [
    Tray { carrier: :tuk_tuk, home: pixels(260, 200), lap: 192 },
    Tray { carrier: :hoist, home: pixels(450, 150) },
    Tray { carrier: :bicycle, home: pixels(640, 170) },
  ]
  lanterns = Lanterns { bottom: pixels(560, 400), count: 2 }
  var game = Game(Street { trays, plate: pixels(700, 200), lanterns: [lanterns] })
  game.aim(toss)
  for ticks in waits {
    game.wait(ticks)
    flight = game.preview() else continue
    game.go()
    for age in 0..flight.ticks {
      expect game.position() == flight.arc.at(age)
      game.tick()
    }

    miss = game.position().minus(flight.end())
    dish_before = if game.place is :riding(index) {
      trays[index].at(game.time - 1)
    } else {
      game.position()
    }

    miss_before = dish_before.minus(flight.arc.at(flight.ticks - 1))
    expect (miss.x.abs() <= 5400 or miss_before.x.abs() <= 5000) and miss.y.abs() <= 2000
  }
}
