// The rules use whole numbers alone, so a jump comes out the same on every machine and at every
// frame rate. Time is counted in ticks, and distance in hundredths of a pixel.

pub const ticks_per_second = 60
pub const pixel = 100

// A place, or a motion per tick. x runs from the wok toward the plate, and y runs up.
pub data Vector { x: Int = 0, y: Int = 0 }

pub fn Vector.plus(self, other: Vector) -> Vector { Vector { x: @x + other.x, y: @y + other.y } }
pub fn Vector.minus(self, other: Vector) -> Vector { Vector { x: @x - other.x, y: @y - other.y } }

pub fn pixels(x: Int, y: Int) -> Vector { Vector { x: x * pixel, y: y * pixel } }
