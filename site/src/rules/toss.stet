import ./space { Vector }

pub const notches = 30

pub type Notch = Int where 1 <= it <= notches

// The cook's throw. It's aimed in notches, so that a good one can be found again.
pub data Toss { reach: Notch = 15, height: Notch = 15 }

// The velocity that notch 0 would have, and what each notch adds to it.
const weakest = Vector { x: 40, y: 520 }
const per_notch = Vector { x: 10, y: 12 }

pub fn Toss.velocity(self) -> Vector {
  Vector { x: weakest.x + per_notch.x * @reach, y: weakest.y + per_notch.y * @height }
}

// The nearest toss that the cook can manage.
pub fn Toss.nearest(reach: Int, height: Int) -> Toss {
  Toss { reach: reach.clamp(1, notches), height: height.clamp(1, notches) }
}
