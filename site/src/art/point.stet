import ../rules/space { Vector, pixel }

// A place in the picture, in pixels. As on a canvas, y runs down, so the street is at negative y.
pub data Point { x: F64 = 0.0, y: F64 = 0.0 }
pub Point is vector

pub fn Point.new(x: F64, y: F64) -> Point { Point { x, y } }

pub fn point_of(place: Vector) -> Point { Point(in_pixels(place.x), -in_pixels(place.y)) }

pub fn in_pixels(distance: Int) -> F64 { F64(distance) / F64(pixel) }

pub fn Point.toward(self, other: Point, share: F64) -> Point { self + (other - self) * share }

// A number from 0 up to 1 that looks random, and is always the same for the same arguments.
pub fn scatter(first: Int, second: Int) -> F64 {
  ((F64(first % 9973) * 12.9898 + F64(second % 9973) * 78.233).sin() * 43758.5453).floor_mod(1.0)
}

pub fn scatter_below(limit: Int, first: Int, second: Int) -> Int {
  (scatter(first, second) * F64(limit)).floor().to_int_clamped(0, limit - 1)
}
