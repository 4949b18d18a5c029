// What hangs over the street: lanterns to avoid, and spices to gather.
import ./backdrop { cord_color }
import ./enamel { Color, berry, butter, cream, gold }
import ./food
import ./pen { Pen }
import ./point { Point, in_pixels, point_of }
import ../rules/street { Lanterns, lantern_size }
import ../scene { Scene }

pub fn draw(pen: Pen, scene: Scene) {
  for lanterns in scene.game().street.lanterns {
    draw_lanterns(pen, lanterns, scene.camera().top(), cord_color(scene.order()))
  }

  for garnish in scene.game().street.garnishes {
    if scene.game().seasoning.has(garnish.spice) { continue }
    pen.at(
      point_of(garnish.at),
      turn: (scene.clock() * 0.04 + F64(Int(garnish.spice))).sin() * 0.2,
      () => {
        pen.faded(0.85, () => pen.rimless().disc(0.0, 0.0, 26.0, cream))
        pen.ring(0.0, 0.0, 26.0, 2.0, cream)
        food.draw_spice(pen, garnish.spice)
      },
    )
  }
}

fn draw_lanterns(pen: Pen, lanterns: Lanterns, sky: F64, cord: Color) {
  bottom = point_of(lanterns.bottom)
  pen.faded(0.5, () => pen.line("M{bottom.x} {bottom.y} V{sky}", 1.2, cord))
  for place in 0..lanterns.count {
    pen.at(bottom - Point(0.0, (F64(place) + 0.5) * in_pixels(lantern_size)), () => {
      paper = if place % 2 == 0 { berry } else { gold }
      pen.faded(0.2, () => pen.rimless().disc(0.0, 0.0, 40.0, butter))
      pen.box(-10.0, -25.0, 20.0, 50.0, 3.0, enamel.teal)
      pen.oval(0.0, 0.0, 26.0, 20.0, paper)
      pen.rimless().oval(0.0, 0.0, 16.0, 18.5, paper.mixed(cream, 0.3))
      pen.rimless().oval(0.0, 0.0, 6.0, 18.5, paper.mixed(cream, 0.65))
    })
  }
}
