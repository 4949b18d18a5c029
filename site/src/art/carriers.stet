// Draws the traffic: each tray, the passenger under it, and whatever they're riding.
import math { pi }
import ./backdrop { cord_color }
import ./enamel { Color, berry, butter, cream, gold, ink, jade, steel, wood }
import ./pen { Pen }
import ./people { Face, Person, draw_legs, leg_length }
import ./point { Point, point_of }
import ./vehicles
import ../rules/traffic { Carrier, Tray, braking }
import ../scene { Scene }

// Things that are built beside the road stand on this line.
pub const far_curb = -132.0

// How far below a tray its passenger's hip is.
const arms_reach = 88.0

// How far below a tray its vehicle's wheels are.
table height_of(carrier: Carrier) -> F64 {
  :bus       => 190.0
  :skytrain  => 158.0
  :tuk_tuk   => 164.0
  :bicycle   => 142.0
  :hoist     => 128.0
  :bystander => arms_reach + leg_length
}

// `facing` runs from 1, for a vehicle that's heading right, through 0 in mid-turn to -1.
data Pose { carrier: Carrier, number: Int, tray: Point, ground: Point, facing: F64 }

pub fn draw_all(pen: Pen, scene: Scene) {
  trays = scene.game().street.trays
  for tray in trays { draw_route(pen, tray) }

  poses = List.filled_by(trays.size, index => pose_of(scene, index))
  for pose in poses.sorted_by(pose => pose.ground.y) {
    draw_carrier(
      pen,
      pose,
      if scene.game().place == :riding(pose.number) { :delighted } else { :watchful },
    )
    if pose.carrier == :hoist {
      draw_ropes(pen, trays[pose.number], pose.ground, cord_color(scene.order()))
    }
  }

  // Trays go on top, so that no vehicle ever hides one.
  for pose in poses { draw_tray(pen, pose.carrier, pose.tray) }
}

// Cyclists and bystanders make do with a pot lid.
pub fn draw_tray(pen: Pen, carrier: Carrier, top: Point) {
  pen.at(top, () => {
    if carrier is :bicycle | :bystander {
      pen.disc(0.0, 15.0, 4.5, berry)
      pen.shape("M-48 0 H48 Q30 13 0 13 Q-30 13 -48 0 Z", steel)
    } else {
      pen.shape("M-49 -1 H49 L42 9 H-42 Z", gold)
    }

    pen.shine("M-30 4 H-4 M4 4 h5")
  })
}

fn pose_of(scene: Scene, number: Int) -> Pose {
  tray = scene.game().street.trays[number]
  top = scene.tray_point(number)
  facing = facing_of(tray, F64(tray.phase(scene.game().time)) + scene.pace.lag)

  // Traffic keeps to the left, so it heads right in the far lane. Passengers hold their trays
  // level.
  lane = if tray.carrier is :bus | :tuk_tuk | :bicycle { 3.0 - 9.0 * facing } else { 0.0 }
  ground = top + Point(0.0, height_of(tray.carrier) + lane)
  Pose { carrier: tray.carrier, number, tray: top, ground, facing }
}

fn facing_of(tray: Tray, phase: F64) -> F64 {
  if tray.carrier.cruise.x == 0 { return -1.0 }
  half = F64(tray.lap / 2)
  along = phase.floor_mod(half)
  turned = min(min(along, half - along) / F64(braking), 1.0)
  is_rightward = (phase < half) == (tray.carrier.cruise.x > 0)
  (turned * pi / 2.0).sin() * (if is_rightward { 1.0 } else { -1.0 })
}

fn draw_carrier(pen: Pen, pose: Pose, face: Face) {
  hip = pose.ground - Point(0.0, height_of(pose.carrier) - arms_reach)
  pen.at(
    hip,
    wide: 1.0.copysign(pose.facing),
    () => draw_passenger(pen, pose, face, pose.tray.y - hip.y),
  )
  pen.at(pose.ground, () => draw_vehicle(pen, pose))
}

fn draw_passenger(pen: Pen, pose: Pose, face: Face, tray_y: F64) {
  person = Person.numbered(pose.number + 1)
  if pose.carrier == :bystander { draw_legs(pen) }
  person.draw_arm(pen, Point(-32.0, -44.0), Point(-20.0, tray_y + 13.0))
  if pose.carrier == :bicycle {
    person.draw_arm(pen, Point(16.0, -16.0), Point(26.0, -13.0))
  } else {
    person.draw_arm(pen, Point(34.0, -44.0), Point(22.0, tray_y + 13.0))
  }

  person.draw(pen, face)
}

fn draw_vehicle(pen: Pen, pose: Pose) {
  paint = if pose.number % 2 == 0 { berry } else { jade }
  rolled = pose.ground.x.copysign(pose.facing)
  match pose.carrier {
    :bus => draw_turning(
      pen,
      pose,
      paint,
      Point(216.0, 108.0),
      () => vehicles.draw_bus(pen, paint, rolled),
    )
    :tuk_tuk => draw_turning(
      pen,
      pose,
      paint,
      Point(104.0, 90.0),
      () => vehicles.draw_tuk_tuk(pen, paint, rolled),
    )
    :bicycle => {
      wide = max(pose.facing.abs(), 0.2).copysign(pose.facing)
      pen.at(Point {}, wide: wide, () => vehicles.draw_bicycle(pen, gold, rolled))
    }
    :skytrain => vehicles.draw_skytrain(pen, paint)
    :hoist => vehicles.draw_basket(pen)
    :bystander => draw_stepladder(pen, max(-pose.ground.y - 84.0, 18.0))
  }
}

// Turns a vehicle as if it were a box. Its side narrows while its front comes into view.
fn draw_turning(pen: Pen, pose: Pose, paint: Color, size: Point, draw_side: fn()) {
  width = size.y * 0.66
  front = (1.0 - pose.facing * pose.facing).sqrt()
  pen.faded(
    0.25,
    () => pen.rimless()
      .oval(0.0, 0.0, (size.x * pose.facing.abs() + width * front) * 0.56, 7.0, ink),
  )
  side_middle = -(width / 2.0 * front).copysign(pose.facing)
  pen.at(Point(side_middle, 0.0), wide: pose.facing, draw_side)
  if front > 0.05 {
    pen.at(
      Point(size.x / 2.0 * pose.facing, 0.0),
      wide: front,
      () => vehicles.draw_front(pen, paint, width, size.y),
    )
  }
}

fn draw_stepladder(pen: Pen, height: F64) {
  spread = 16.0 + height * 0.12
  var rung = 24.0
  while rung < height {
    pen.tube("M{-16.0 - rung * 0.12} {rung} H{16.0 + rung * 0.12}", 2.5, cream)
    rung += 24.0
  }

  pen.tube("M-16 4 L{-spread} {height} M16 4 L{spread} {height}", 4.0, berry)
  pen.box(-24.0, 0.0, 48.0, 8.0, 3.0, cream)
}

// Shows where a vehicle goes, so that the player can tell where it will turn.
fn draw_route(pen: Pen, tray: Tray) {
  (home, end) = (point_of(tray.home), point_of(tray.far_end()))
  (left, right) = (min(home.x, end.x), max(home.x, end.x))
  level = home.y + height_of(tray.carrier)
  match tray.carrier {
    :bus | :tuk_tuk | :bicycle => {
      lanes = "M{left} {level - 6.0} H{right} a30 9 0 0 1 0 18 H{left} a30 9 0 0 1 0 -18"
      pen.faded(0.35, () => pen.line(lanes, 3.0, butter))
    }
    :skytrain => draw_viaduct(pen, left - 150.0, right + 150.0, level)
    :hoist => draw_gantry(pen, home.x, beam_of(tray))
    :bystander => return
  }
}

fn draw_viaduct(pen: Pen, left: F64, right: F64, level: F64) {
  for pier in [left + 110.0, right - 110.0] {
    pen.box(pier - 11.0, level, 22.0, far_curb - level, 2.0, steel)
  }

  pen.box(left, level, right - left, 18.0, 6.0, steel)
  pen.shine("M{left + 14.0} {level + 6.0} H{right - 14.0}")
}

fn beam_of(hoist: Tray) -> F64 { point_of(hoist.far_end()).y - 70.0 }

fn draw_gantry(pen: Pen, middle: F64, beam: F64) {
  pen.tube("M{middle - 70.0} -56 V{beam - 12.0} M{middle + 70.0} -56 V{beam - 12.0}", 4.0, wood)
  pen.tube("M{middle - 82.0} {beam} h164", 5.0, wood)
}

fn draw_ropes(pen: Pen, hoist: Tray, basket: Point, cord: Color) {
  for x in [basket.x - 55.0, basket.x + 55.0] {
    pen.line("M{x} {beam_of(hoist)} V{basket.y - 48.0}", 1.6, cord)
    pen.disc(x, beam_of(hoist) + 4.0, 7.0, gold)
  }
}
