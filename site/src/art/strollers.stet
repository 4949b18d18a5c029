// People out for a walk on the far pavement. They're small, and hold nothing up, so that nobody
// mistakes them for somewhere to land.
import ./carriers { far_curb }
import ./enamel { plum }
import ./pen { Pen }
import ./people { Face, Person, leg_length }
import ./point { Point, scatter }
import ../scene { Scene }

const strollers = 33
const size = 0.46

// They walk round a loop that runs well past both ends of the longest street.
const loop_start = -800.0
const loop_length = 5600.0

pub fn draw(pen: Pen, scene: Scene) {
  for number in 0..strollers {
    heading = if number % 2 == 0 { 1.0 } else { -1.0 }
    walked = scene.clock() * (0.25 + 0.25 * scatter(number, 3))
    start = (F64(number) + scatter(number, 4)) / F64(strollers) * loop_length
    x = loop_start + (start + walked * heading).floor_mod(loop_length)
    if (x - scene.camera().middle).abs() > scene.camera().width() / 2.0 + 20.0 { continue }

    is_overhead = scene.game().place is :flying(_) and (scene.hero_point().x - x).abs() < 200.0
    pen.at(Point(x, far_curb - leg_length * size), wide: size * heading, tall: size, () => {
      draw_stroller(pen, Person.numbered(number), (walked * 0.22).sin() * 12.0, is_overhead)
    })
  }
}

fn draw_stroller(pen: Pen, person: Person, stride: F64, is_waving: Bool) {
  pen.tube("M-2 0 L{-stride} 34 h5 M2 0 L{stride} 34 h5", 7.0, plum)
  person.draw(pen, if is_waving { Face.delighted } else { :watchful })
  if is_waving {
    person.draw_arm(pen, Point(28.0, -38.0), Point(28.0 + stride * 0.5, -68.0))
  } else {
    person.draw_arm(pen, Point(-8.0, -16.0), Point(-stride, -2.0))
  }
}
