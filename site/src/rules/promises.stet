// What the game promises about a whole jump and a whole fall, where game.stet speaks of one tick.
// The page never calls these. Each plays the real game, so that its claims can say how that ends.
import ./flight { Age, Arc, Flight, ends_alike, passes_near }
import ./game { Game, Place, hangs_near, return_ticks, run_out_of_time }
import ./hop { jump_from }
import ./space { ticks_per_second }
import ./street { Spice, Street, wok }
import ./toss { Toss }
import ./traffic { comes_round_again }

// Goes, and then presses everything on every tick until the jump is over.
pub fn after_jump(start: Game, meddling: Toss) -> Game {
  claim terminates
  claim never panics except [run_out_of_time]
  claim identical(result.street, start.street) and result.toss == start.toss

  // It ends when the preview said that it would, and in the way that it said.
  claim if start.preview() is some(flight) {
    result.time == start.time + flight.ticks and is_outcome_of(flight, result.place)
  }

  // It gathers every spice that the preview rings, and no other.
  claim every spice: Spice {
    result.seasoning.has(spice)
      == (start.seasoning.has(spice) or any garnish in start.ringed() { garnish.spice == spice })
  }

  flight = start.preview() else return start
  var game = start
  game.go()
  while game.place is :flying(_) {
    invariant identical(game.street, start.street) and game.toss == start.toss
    invariant start.time <= game.time <= start.time + flight.ticks
    invariant if game.time < start.time + flight.ticks {
      game.place == :flying(flight)
    } else {
      is_outcome_of(flight, game.place)
    }

    invariant every spice: Spice {
      game.seasoning.has(spice)
        == (start.seasoning.has(spice)
          or finds(spice, start.street, flight.arc, game.time - start.time))
    }

    decreases start.time + flight.ticks - game.time

    spec age = game.time - start.time
    proof one_tick_further(start.street, flight.arc, age, age + 1)
    game.aim(meddling)
    game.go()
    game.give_up()
    game.tick()
  }

  game
}

// Goes, and if that ends in a fall, presses everything but the aim until the fall is over too.
pub fn after_fall(start: Game, meddling: Toss) -> Game {
  claim terminates
  claim never panics except [run_out_of_time]

  // A miss costs nothing but the spices, and less than two seconds once the jump has ended.
  claim if start.preview() is some(flight) and flight.ending is :bumped | :fell {
    result.place == :in_wok
      and result.toss == start.toss
      and result.seasoning.is_empty()
      and identical(result.street, start.street)
      and result.time < start.time + flight.ticks + 2 * ticks_per_second
  }

  // Slipping off a tray leads to the wok too.
  claim if start.place is :returning(_, _) { result.place == :in_wok and result.toss == start.toss }

  var game = after_jump(start, meddling)
  :returning(from, since) = game.place else return game
  while game.place is :returning(_, _) {
    invariant identical(game.street, start.street) and game.toss == start.toss
    invariant game.place == :returning(from, since) or game.place == :in_wok
    invariant game.time <= since + return_ticks
    decreases since + return_ticks - game.time

    game.go()
    game.give_up()
    game.tick()
  }

  game
}

// Lets a jump go by, and waits for sixteen seconds.
pub fn after_waiting(start: Game) -> Game {
  claim terminates
  claim never panics except [run_out_of_time]

  // No chance is ever lost. The very same jump is on offer again.
  claim if start.preview() is some(missed) {
    result.time == start.time + 16 * ticks_per_second
      and result.preview() is some(flight)
      and flight.arc.from == missed.arc.from
      and flight.arc.velocity == missed.arc.velocity
      and flight.ticks == missed.ticks
      and flight.ending == missed.ending
  }

  missed = start.preview() else return start
  var game = start
  for waited in 0..16 * ticks_per_second {
    invariant identical(game.street, start.street) and game.toss == start.toss
    invariant game.place == start.place and game.time == start.time + waited

    game.tick()
  }

  if start.place is :riding(index) {
    proof comes_round_again(start.street.trays[index], start.time, game.time)
  }

  if game.preview() is some(flight) {
    proof ends_alike(start.street, missed, flight)
  }

  game
}

// At every point, a later jump is the cook's own arc, carried along at the speed of its tray.
pub proof fn every_jump_repeats_the_toss(cooking: Game, rider: Game, age: Age) {
  require cooking.place is :in_wok and rider.toss == cooking.toss
  claim if cooking.preview() is some(toss)
      and rider.preview() is some(jump)
      and rider.place is :riding(index) {
    (now, next) =
      (rider.street.trays[index].at(rider.time), rider.street.trays[index].at(rider.time + 1))
    jump.arc.at(age).x == now.x + (toss.arc.at(age).x - wok.x) + (next.x - now.x) * age
      and jump.arc.at(age).y == now.y + (toss.arc.at(age).y - wok.y) + (next.y - now.y) * age
  }
}

// The jumps that a survey tries are the ones that the game offers.
pub proof fn surveys_the_real_jumps(game: Game) {
  claim if game.place is :in_wok {
    game.preview() == jump_from(:wok, game.street, game.toss, game.time)
  }

  claim if game.place is :riding(index) {
    game.preview() == jump_from(:tray(index), game.street, game.toss, game.time)
  }
}

spec fn is_outcome_of(flight: Flight, place: Place) -> Bool {
  match flight.ending {
    :caught(index) => place == :riding(index)
    :served => place == :on_plate
    :bumped | :fell => place is :returning(_, _)
  }
}

spec fn finds(spice: Spice, street: Street, arc: Arc, ticks: Age) -> Bool {
  opaque
  any garnish in street.garnishes { garnish.spice == spice and passes_near(arc, ticks, garnish) }
}

proof fn one_tick_further(street: Street, arc: Arc, age: Age, next: Age) {
  require next == age + 1
  claim every spice: Spice {
    finds(spice, street, arc, next)
      == (finds(spice, street, arc, age) or hangs_near(spice, street, arc.at(next)))
  }
}
