// Turns the seconds of each frame into the game's ticks.
import ../rules/space { ticks_per_second }

// How fast the street runs while a rider's jump would be gold.
const gentle_speed = 0.55

pub type Pace {
  speed: F64 = 1.0,

  // How much of the next tick has gone by. Things are drawn that far on, so they move smoothly.
  pub readonly lag: F64 = 0.0,
}

pub fn Pace.new() -> Pace { Pace {} }

// Returns how many ticks have come due. The speed changes by degrees.
pub fn Pace.advance(edit self, seconds: F64, is_gentle: Bool) -> Int {
  wanted = if is_gentle { gentle_speed } else { 1.0 }
  @speed += (wanted - @speed) * min(seconds * 12.0, 1.0)
  @lag += seconds * @speed * F64(ticks_per_second)
  var ticks = 0
  while @lag >= 1.0 {
    @lag -= 1.0
    ticks += 1
  }

  ticks
}
