// Draws the morning glory wherever it has got to, with the spices that it has gathered.
import math
import ./enamel { cream }
import ./food
import ./pen { Pen }
import ./people { Face }
import ./point { Point }
import ../scene { Scene }

pub fn draw(pen: Pen, scene: Scene) {
  age = scene.ticks_in_place()
  pen.at(scene.hero_point(), () => {
    match scene.game().place {
      :flying(flight) => {
        somersault = (math.tau * age / F64(flight.ticks)).copysign(F64(flight.arc.velocity.x))
        pen.at(Point {}, turn: somersault, () => draw_seasoned(pen, scene, :delighted, 0.95))
      }
      :returning(_, _) => {
        draw_seasoned(pen, scene, :serene, 0.5)
        pen.shape(
          "M-34 30 C-58 28 -50 2 -30 10 C-24 2 -10 6 -6 12 C4 4 18 6 22 11 C46 -2 60 28 34 30 Q0 40 -34 30 Z",
          cream,
        )
      }
      else => {
        // It wobbles like a jelly for a moment after it lands.
        squash = (age * 0.5).cos() * (-age / 9.0).exp() * 0.3
        face: Face = if scene.game().place is :on_plate {
          :delighted
        } else if scene.game().time % 200 < 8 {
          :serene
        } else {
          :watchful
        }

        pen.at(
          Point(0.0, 15.0 * squash),
          wide: 1.0 + squash,
          tall: 1.0 - squash,
          () => draw_seasoned(pen, scene, face, 0.5),
        )
      }
    }
  })
}

fn draw_seasoned(pen: Pen, scene: Scene, face: Face, spread: F64) {
  food.draw_tangle(pen, face, scene.clock() * 0.07, spread)
  for spice in scene.game().seasoning {
    perch = [Point(-23.0, 2.0), Point(8.0, -19.0), Point(24.0, 4.0)][Int(spice)]
    pen.at(perch, wide: 0.58, tall: 0.58, () => food.draw_spice(pen, spice))
  }
}
