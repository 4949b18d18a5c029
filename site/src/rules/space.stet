// The rules use whole numbers alone, so a jump comes out the same on every machine and at every
// frame rate. Time is counted in ticks, and distance in hundredths of a pixel.

pub const ticks_per_second = 60
pub const pixel = 100

// These limits let the proofs show that no sum overflows. The town is over twenty times the length
// of any street, and the last tick is over five hundred years into a visit.
pub const town_limit = 100_000 * pixel
pub const last_tick = 1_000_000_000_000

pub type Time = Int where 0 <= it <= last_tick

// A place, or a motion per tick. x runs from the wok toward the plate, and y runs up.
pub data Vector { x: Int = 0, y: Int = 0 }

// Where something is placed in a street.
pub type Spot = Vector where it.is_within(town_limit)

pub fn Vector.plus(self, other: Vector) -> Vector { Vector { x: @x + other.x, y: @y + other.y } }
pub fn Vector.minus(self, other: Vector) -> Vector { Vector { x: @x - other.x, y: @y - other.y } }

pub fn Vector.is_within(self, limit: Size) -> Bool {
  -limit <= @x <= limit and -limit <= @y <= limit
}

pub fn pixels(x: Int, y: Int) -> Vector { Vector { x: x * pixel, y: y * pixel } }
