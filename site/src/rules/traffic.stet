// The trays, and how they move. Where a tray is depends only on the time, so nothing that the
// player does can change the traffic, and a preview can know where it's going to be.
import ./space { Spot, Vector, pixel, ticks_per_second }

// All the traffic repeats after this many ticks, which is sixteen seconds.
pub const cycle = 960

// How many ticks a vehicle takes to slow down at an end of its route, and to speed up again.
pub const braking = 24

// Whoever holds a tray up, with their motion at full speed on the way out.
pub table Carrier | cruise: Vector {
  bystander       | Vector {}
  tuk_tuk         | Vector { x: 160 }
  bicycle         | Vector { x: -260 }
  bus             | Vector { x: 340 }
  skytrain        | Vector { x: 460 }
  hoist           | Vector { y: 280 }
}

// The ticks that a trip out and back takes. Each of these divides the cycle.
pub type Lap = Int where it == 192 or it == 240 or it == 320 or it == 480

// A tray leaves `home`, turns after half a lap, and comes back. At time 0 it's `lead` ticks along.
pub data Tray { carrier: Carrier, home: Spot, lap: Lap = 240, lead: Int = 0 } where 0 <= lead < lap

// How many ticks ago the tray last left home.
pub fn Tray.phase(self, time: Int) -> Int { (time + @lead).floor_mod(@lap) }

pub fn Tray.at(self, time: Int) -> Vector {
  phase = @phase(time)
  @along_route(min(phase, @lap - phase))
}

pub fn Tray.far_end(self) -> Vector { @along_route(@lap / 2) }
pub fn Tray.midway(self) -> Vector { @along_route(@lap / 4) }

// The motion that a tray lends to a jump is measured from its path, so the two can't disagree.
pub fn Tray.motion(self, time: Int) -> Vector {
  claim @at(time).x + result.x == @at(time + 1).x
  claim @at(time).y + result.y == @at(time + 1).y

  // No tray skips ahead, even as it turns or starts a new lap.
  claim result.is_within(5 * pixel)

  @at(time + 1).minus(@at(time))
}

// Where the tray is on the way out. It speeds up evenly, cruises, and slows down evenly.
fn Tray.along_route(self, ticks: Int) -> Vector {
  require 0 <= ticks <= @lap / 2

  left = @lap / 2 - ticks

  // A tick at full speed covers this many steps.
  full_speed = 2 * braking
  steps = if ticks < braking {
    ticks * ticks
  } else if left < braking {
    full_speed * (@lap / 2 - braking) - left * left
  } else {
    full_speed * ticks - braking * braking
  }

  cruise = @carrier.cruise
  @home.plus(Vector { x: cruise.x * steps / full_speed, y: cruise.y * steps / full_speed })
}

// However short its lap, a tray has its carrier's full speed at some time in each round.
pub proof fn reaches_full_speed(tray: Tray) {
  claim any time in 0..cycle { tray.motion(time).x == tray.carrier.cruise.x }

  cruising = tray.lap - tray.lead + braking
  prove tray.motion(cruising).x == tray.carrier.cruise.x
}

// A vehicle that was missed is back in sixteen seconds, in the same place and with the same motion.
pub proof fn comes_round_again(tray: Tray, time: Size, later: Int) {
  require later == time + 16 * ticks_per_second
  claim tray.at(later) == tray.at(time)
  claim tray.motion(later) == tray.motion(time)

  phase_repeats(tray, time, later)
}

proof fn phase_repeats(tray: Tray, time: Size, later: Int) {
  require later == time + cycle
  claim tray.phase(later) == tray.phase(time) and tray.phase(later + 1) == tray.phase(time + 1)
}
