// One visit to a street. The player can only aim and go, and the rest is the passing of time.
import ./flight { Arc, Ending, Flight, catching_reach, follow, is_truthful, passes_near, rim }
import ./hop { Start }
import ./space { Time, Vector, ticks_per_second, town_limit }
import ./street { Garnish, Spice, Street, is_within_reach, wok }
import ./toss { Toss }

// How long the steam takes to carry a fallen tangle back to the wok.
pub const return_ticks = 70

pub type Place =
  | in_wok
  | flying(Flight)
  | riding(tray: Int)
  | returning(from: Vector, since: Int)
  | on_plate

// Where a jump from this place would start, if there's anything to jump from.
pub table Place.start(self) -> Start? {
  :in_wok       => :wok
  :riding(tray) => :tray(tray)
  else          => none
}

pub type Game {
  pub readonly street: Street,
  pub readonly toss: Toss = Toss {},
  pub readonly time: Time = 0,
  pub readonly place: Place = :in_wok,

  // The spices that have been gathered since the toss.
  pub readonly seasoning: List<Spice> = [],
}
  claim match @place {
    :flying(flight) => flight.arc.start <= @time < flight.arc.start + flight.ticks
      and is_truthful(flight, @street)
      and (if flight.ending is :caught(index) { 0 <= index < @street.trays.size })
    :riding(index) => 0 <= index < @street.trays.size
    :returning(_, since) => since <= @time < since + return_ticks
    :in_wok | :on_plate => true
  }
  // Each toss starts plain, and no spice is counted twice.
  claim if @place is :in_wok { @seasoning.is_empty() }
  claim has_no_repeats(@seasoning) and @seasoning.size <= 3

pub fn Game.new(take street: Street) -> Game {
  claim identical(result.street, street) and result.place == :in_wok and result.time == 0

  Game { street }
}

// Where the morning glory is. On its way back to the wok, this is where its jump ended.
pub fn Game.position(self) -> Vector {
  match @place {
    :in_wok => wok
    :flying(flight) => flight.arc.at(@time - flight.arc.start)
    :riding(index) => @street.trays[index].at(@time)
    :returning(from, _) => from
    :on_plate => @street.plate
  }
}

// The toss can only be aimed from the wok.
pub fn Game.aim(edit self, toss: Toss) {
  claim never panics
  claim identical(self, Game { ..old self, toss: @toss })
  claim @toss == (if @place is :in_wok { toss } else { old @toss })

  if @place is :in_wok { @toss = toss }
}

// The jump that going now would make.
pub fn Game.preview(self) -> Flight? {
  claim terminates
  claim never panics
  claim (result is not none) == (@place is :in_wok | :riding(_))
  claim if result is some(flight) { flight.arc.from == @position() and flight.arc.start == @time }

  // A jump is the first toss plus the motion of whatever it leaves.
  claim if result is some(flight) and @place is :in_wok { flight.arc.velocity == @toss.velocity() }
  claim if result is some(flight) and @place is :riding(index) {
    (now, next) = (@street.trays[index].at(@time), @street.trays[index].at(@time + 1))
    flight.arc.velocity.x == @toss.velocity().x + (next.x - now.x)
      and flight.arc.velocity.y == @toss.velocity().y + (next.y - now.y)
  }

  // It ends at the first thing that it really meets, and says what that is.
  claim if result is some(flight) { is_truthful(flight, @street) }

  // When the preview shows a catch, the tray really will be there.
  claim if result is some(flight) and flight.ending is :caught(index) {
    (tray, landing) = (@street.trays[index], @time + flight.ticks)
    (flight.end().x - tray.at(landing).x).abs() <= catching_reach
      or (flight.arc.at(flight.ticks - 1).x - tray.at(landing - 1).x).abs() <= rim
  }

  match @place {
    :in_wok => follow(@street, Arc.from_wok(@toss, @time))
    :riding(index) => follow(@street, Arc.from_tray(@street, index, @toss, @time))
    else => none
  }
}

// The spices that going now would add, which the preview puts hoops round.
pub fn Game.ringed(self) -> List<Garnish> {
  claim terminates
  claim never panics
  claim every garnish: Garnish {
    result.has(garnish)
      == (@street.garnishes.has(garnish)
        and not @seasoning.has(garnish.spice)
        and @preview() is some(flight)
        and passes_near(flight.arc, flight.ticks, garnish))
  }

  flight = @preview() else return []
  @street.garnishes.filter(garnish => flight.gathers(garnish) and not @seasoning.has(garnish.spice))
}

// Jumps, if there's anything to jump from.
pub fn Game.go(edit self) {
  claim terminates
  claim never panics
  claim identical(self, Game { ..old self, place: @place })
  claim match (old self).preview() {
    some(flight) => @place == :flying(flight)
    none => @place == old @place
  }

  if @preview() is some(flight) { @place = :flying(flight) }
}

// Slips off a tray, to try another toss. A jump that has begun can't be given up.
pub fn Game.give_up(edit self) {
  claim never panics
  claim identical(self, Game { ..old self, place: @place })
  claim if old @place is :riding(_) {
    @place == :returning(old @position(), @time)
  } else {
    @place == old @place
  }

  if @place is :riding(_) { @place = :returning(@position(), @time) }
}

pub fn Game.tick(edit self) {
  claim terminates
  claim never panics except [run_out_of_time]
  claim @time == old @time + 1 and @toss == old @toss and identical(@street, old @street)

  // A jump keeps to its preview, tick by tick, and then ends as that said it would.
  claim if old @place is :flying(flight) {
    if @time < flight.arc.start + flight.ticks {
      @place == old @place and @position() == flight.arc.at(@time - flight.arc.start)
    } else {
      match flight.ending {
        :caught(index) => @place == :riding(index)
        :served => @place == :on_plate
        :bumped | :fell => @place == :returning(flight.end(), @time)
      }
    }
  }

  // A fall leads to the wok, and nothing but a jump ends a ride.
  claim if old @place is :returning(_, since) {
    @place == (if @time == since + return_ticks { Place.in_wok } else { old @place })
  }

  claim if old @place is :in_wok | :riding(_) | :on_plate { @place == old @place }

  // A spice is gathered just when a jump comes within reach of it, and is kept until the wok.
  claim if old @place is :flying(flight) {
    is_gathered_at(flight.arc.at(@time - flight.arc.start), @street, old @seasoning, @seasoning)
  } else {
    @seasoning == old @seasoning or @place is :in_wok
  }

  time = Time.of(@time + 1) else run_out_of_time(@time)
  if @place is :flying(flight) {
    gather(edit @seasoning, @street, flight.arc.at(time - flight.arc.start))
  }

  @place = match @place {
    :flying(flight) if time == flight.arc.start + flight.ticks => place_after(flight)
    :returning(_, since) if time == since + return_ticks => :in_wok
    else => @place
  }

  @time = time
  if @place is :in_wok { @seasoning.clear() }
}

// This is the game's only panic.
pub fn run_out_of_time(time: Time) -> never {
  proved require time >= 500 * 365 * 24 * 60 * 60 * ticks_per_second

  panic("this street has been open for five hundred years")
}

fn gather(edit seasoning: List<Spice>, street: Street, point: Vector) {
  proved require point.is_within(10 * town_limit)
  proved require has_no_repeats(seasoning)
  claim never panics
  claim has_no_repeats(seasoning) and is_gathered_at(point, street, old seasoning, seasoning)

  for garnish in street.garnishes {
    if garnish.is_near(point) and not seasoning.has(garnish.spice) { seasoning.push(garnish.spice) }
  }
}

fn place_after(flight: Flight) -> Place {
  match flight.ending {
    :caught(index) => :riding(index)
    :served => :on_plate
    :bumped | :fell => :returning(flight.end(), flight.arc.start + flight.ticks)
  }
}

spec fn is_gathered_at(point: Vector, street: Street, before: [Spice], after: [Spice]) -> Bool {
  every spice: Spice {
    after.has(spice) == (before.has(spice) or hangs_near(spice, street, point))
  }
}

pub spec fn hangs_near(spice: Spice, street: Street, point: Vector) -> Bool {
  opaque
  any garnish in street.garnishes { garnish.spice == spice and is_within_reach(point, garnish) }
}

spec fn has_no_repeats(seasoning: [Spice]) -> Bool {
  every later in 0..seasoning.size {
    every earlier in 0..later { seasoning[earlier] != seasoning[later] }
  }
}
