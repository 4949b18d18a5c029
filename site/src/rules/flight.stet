// A jump, worked out from start to finish before it begins. The dotted preview and the jump itself
// are the same value.
import ./space { Time, Vector, pixel, town_limit }
import ./street { Garnish, Street, is_within_reach, wok }
import ./toss { Toss }
import ./traffic { Tray, comes_round_again, cycle }

pub const gravity = 16

// How far from its middle a tray or the plate still makes a catch.
pub const catching_reach = 54 * pixel

// A fast jump can come down on a dish, and be out of reach by the end of that tick. So it's also
// caught if it began the tick inside the rim.
pub const rim = 50 * pixel

// A jump that sinks to this height is below every tray.
pub const road_level = 70 * pixel

// No jump sets off faster than this in either direction, even from the skytrain or a hoist.
const top_speed = 20 * pixel

// No jump lasts longer than this many ticks, even from the top of the town.
const longest_flight = 1800
pub type Age = Int where 0 <= it <= longest_flight

pub data Arc { from: Vector, velocity: Vector, start: Time }
  where from.is_within(2 * town_limit) and velocity.is_within(top_speed)

// Where the arc is, `age` ticks after its start.
pub fn Arc.at(self, age: Age) -> Vector {
  Vector {
    x: @from.x + @velocity.x * age,
    y: @from.y + @velocity.y * age - gravity / 2 * age * age,
  }
}

pub type Ending = caught(tray: Int) | served | bumped | fell

pub data Flight { arc: Arc, ticks: Age, ending: Ending }

pub fn Flight.end(self) -> Vector { @arc.at(@ticks) }

pub fn Flight.gathers(self, garnish: Garnish) -> Bool {
  claim never panics
  claim result == passes_near(@arc, @ticks, garnish)

  for age in 1..=@ticks {
    if garnish.is_near(@arc.at(age)) { return true }
  }

  false
}

pub fn Arc.from_wok(toss: Toss, time: Time) -> Arc {
  Arc { from: wok, velocity: toss.velocity(), start: time }
}

pub fn Arc.from_tray(street: Street, index: Int, toss: Toss, time: Time) -> Arc {
  tray = street.trays[index]
  Arc { from: tray.at(time), velocity: toss.velocity().plus(tray.motion(time)), start: time }
}

// Follows an arc to the first thing that it meets.
pub fn follow(street: Street, arc: Arc) -> Flight {
  claim terminates
  claim never panics
  claim result.arc == arc and result.ticks >= 1
  claim is_truthful(result, street)
  claim ending_at(street, arc, result.ticks) == result.ending
  claim every earlier in 1..result.ticks { ending_at(street, arc, earlier) is none }

  var age = 1
  loop {
    invariant age <= longest_flight
    decreases longest_flight - age

    if ending_at(street, arc, age) is some(ending) { return Flight { arc, ticks: age, ending } }
    age += 1
  }
}

// What the arc meets on the tick that brings it to `age`, with the traffic where it is by then.
fn ending_at(street: Street, arc: Arc, age: Int) -> Ending? {
  // Nothing is caught by a tray or a plate that isn't there, and nothing drops through one that is.
  claim (result is some(:served)) == meets_plate(arc, age, street.plate)
  claim if result is some(:caught(index)) {
    0 <= index < street.trays.size and meets_tray(arc, age, street.trays[index])
  }

  claim if result is not some(:caught(_) | :served) {
    every tray in street.trays { not meets_tray(arc, age, tray) }
  }

  claim match result {
    some(ending) => ends_as(street, arc, age, ending)
    none => is_in_open_air(street, arc, age)
  }

  (last, here) = (arc.at(age - 1), arc.at(age))
  if here.y <= street.plate.y and was_over(last.minus(street.plate), here.minus(street.plate)) {
    return :served
  }

  time = arc.start + age
  for index, tray in street.trays {
    dish = tray.at(time)
    if here.y <= dish.y and was_over(last.minus(tray.at(time - 1)), here.minus(dish)) {
      return :caught(index)
    }
  }

  if street.lanterns.any(lanterns => lanterns.covers(here)) { return :bumped }
  if here.y <= road_level { :fell } else { none }
}

// This is given where a jump is from the middle of a dish, before a tick and after it.
fn was_over(before: Vector, after: Vector) -> Bool {
  before.y > 0 and (after.x.abs() <= catching_reach or before.x.abs() <= rim)
}

// What it means for a flight not to lie: it meets nothing before its last tick, and then meets just
// what its ending says. The sizes below are written out again, so that the code can't move them.
pub spec fn is_truthful(flight: Flight, street: Street) -> Bool {
  flight.ticks >= 1
    and (every age in 1..flight.ticks { is_in_open_air(street, flight.arc, age) })
    and ends_as(street, flight.arc, flight.ticks, flight.ending)
}

// If several things are met on one tick, the kindest counts, and of two trays the first.
spec fn ends_as(street: Street, arc: Arc, age: Int, ending: Ending) -> Bool {
  match ending {
    :served => meets_plate(arc, age, street.plate)
    :caught(index) => 0 <= index < street.trays.size
      and meets_tray(arc, age, street.trays[index])
      and not meets_plate(arc, age, street.plate)
      and every earlier in 0..index { not meets_tray(arc, age, street.trays[earlier]) }
    :bumped => meets_a_lantern(street, arc, age) and not meets_a_dish(street, arc, age)
    :fell => meets_road(arc, age)
      and not meets_a_lantern(street, arc, age)
      and not meets_a_dish(street, arc, age)
  }
}

spec fn is_in_open_air(street: Street, arc: Arc, age: Int) -> Bool {
  not (meets_a_dish(street, arc, age) or meets_a_lantern(street, arc, age) or meets_road(arc, age))
}

spec fn meets_a_dish(street: Street, arc: Arc, age: Int) -> Bool {
  meets_plate(arc, age, street.plate) or any tray in street.trays { meets_tray(arc, age, tray) }
}

spec fn meets_plate(arc: Arc, age: Int, plate: Vector) -> Bool {
  is_over_dish(arc.at(age - 1).x - plate.x, arc.at(age).x - plate.x)
    and arc.at(age).y <= plate.y < arc.at(age - 1).y
}

spec fn meets_tray(arc: Arc, age: Int, tray: Tray) -> Bool {
  (before, after) = (tray.at(arc.start + age - 1), tray.at(arc.start + age))
  is_over_dish(arc.at(age - 1).x - before.x, arc.at(age).x - after.x)
    and arc.at(age).y <= after.y
    and arc.at(age - 1).y > before.y
}

spec fn is_over_dish(gap_before: Int, gap_after: Int) -> Bool {
  gap_before.abs() <= 50 * pixel or gap_after.abs() <= 54 * pixel
}

spec fn meets_a_lantern(street: Street, arc: Arc, age: Int) -> Bool {
  any lanterns in street.lanterns {
    (arc.at(age).x - lanterns.bottom.x).abs() <= 26 * pixel
      and 0 <= arc.at(age).y - lanterns.bottom.y <= lanterns.count * 52 * pixel
  }
}

spec fn meets_road(arc: Arc, age: Int) -> Bool { arc.at(age).y <= 70 * pixel }

// However fast they pass each other, a flight that comes down on the plate or a tray lands there
// and then.
pub proof fn never_drops_through(street: Street, flight: Flight, age: Age) {
  require is_truthful(flight, street) and 1 <= age <= flight.ticks
  require age < flight.ticks or flight.ending is :bumped | :fell
  claim not comes_down_on(flight.arc, age, street.plate, street.plate)
  claim every tray in street.trays {
    time = flight.arc.start + age
    not comes_down_on(flight.arc, age, tray.at(time - 1), tray.at(time))
  } by {
    time = flight.arc.start + age
    prove tray.motion(time - 1).is_within(5 * pixel)
    is_over_at_an_end(flight.arc, age, tray.at(time - 1), tray.at(time))
  }

  prove not meets_plate(flight.arc, age, street.plate)

  is_over_at_an_end(flight.arc, age, street.plate, street.plate)
}

// Nothing is fast enough to cross a whole dish in one tick.
proof fn is_over_at_an_end(arc: Arc, age: Age, dish_before: Vector, dish_after: Vector) {
  require age >= 1 and (dish_after.x - dish_before.x).abs() <= 5 * pixel
  claim if comes_down_on(arc, age, dish_before, dish_after) {
    is_over_dish(arc.at(age - 1).x - dish_before.x, arc.at(age).x - dish_after.x)
  }

  (before, after) = (arc.at(age - 1), arc.at(age))
  (above, below) = (before.y - dish_before.y, dish_after.y - after.y)
  mean_is_past_rim(before.x - dish_before.x, below, after.x - dish_after.x, above)
}

proof fn mean_is_past_rim(gap: Int, weight: Int, other_gap: Int, other_weight: Int) {
  claim if weight >= 0
      and other_weight > 0
      and (min(gap, other_gap) > rim or max(gap, other_gap) < -rim) {
    (gap * weight + other_gap * other_weight).abs() > rim * (weight + other_weight)
  }
}

// Whether an arc is over a dish at the very instant, partway through a tick, when it sinks to the
// dish's height. The widest dish is drawn 50 pixels to either side of its middle.
spec fn comes_down_on(arc: Arc, age: Int, dish_before: Vector, dish_after: Vector) -> Bool {
  opaque
  (before, after) = (arc.at(age - 1), arc.at(age))
  (above, below) = (before.y - dish_before.y, dish_after.y - after.y)
  weighted_gap = (before.x - dish_before.x) * below + (after.x - dish_after.x) * above
  above > 0 and below >= 0 and weighted_gap.abs() <= 50 * pixel * (above + below)
}

// Whether an arc has come within reach of a spice by the time that it's `ticks` old.
pub spec fn passes_near(arc: Arc, ticks: Age, garnish: Garnish) -> Bool {
  any age in 1..=ticks { is_near_at(arc, age, garnish) }
}

spec fn is_near_at(arc: Arc, age: Age, garnish: Garnish) -> Bool {
  opaque
  is_within_reach(arc.at(age), garnish)
}

// The same jump, made a cycle later, ends in the same way.
pub proof fn ends_alike(street: Street, first: Flight, second: Flight) {
  require is_truthful(first, street) and is_truthful(second, street)
  require is_a_cycle_before(first.arc, second.arc)
  claim second.ticks == first.ticks and second.ending == first.ending

  age = min(first.ticks, second.ticks)
  meets_alike(street, first.arc, second.arc, age)
  prove meets_a_dish(street, first.arc, age) == meets_a_dish(street, second.arc, age)

  // On the tick when one flight meets something, so does the other.
  prove is_in_open_air(street, first.arc, age) == is_in_open_air(street, second.arc, age)
}

spec fn is_a_cycle_before(first: Arc, second: Arc) -> Bool {
  second.from == first.from
    and second.velocity == first.velocity
    and second.start == first.start + cycle
}

proof fn meets_alike(street: Street, first: Arc, second: Arc, age: Age) {
  require is_a_cycle_before(first, second) and age >= 1
  claim second.at(age) == first.at(age) and second.at(age - 1) == first.at(age - 1)
  claim every tray in street.trays {
    meets_tray(second, age, tray) == meets_tray(first, age, tray)
  } by {
    comes_round_again(tray, first.start + age - 1, second.start + age - 1)
  }
}
