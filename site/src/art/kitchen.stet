// The cook's stall, drawn around the wok.
import ./enamel { Color, berry, butter, cream, gold, ink, jade, mint, steel, wood }
import ./pen { Pen }
import ./people { Person, draw_legs, skins }
import ./point { Point, point_of }
import ../rules/street { wok }
import ../scene { Scene }

const cook = Person { shirt: cream, skin: skins[1], headwear: :toque }

pub fn draw(pen: Pen, scene: Scene) {
  // The flick of the wok, and the flare that comes with it, swell from 0 to 1 and die away.
  age = scene.ticks_in_place()
  is_tossing = scene.game().place is :flying(flight) and flight.arc.from == wok
  flick = if is_tossing { age / 7.0 * (1.0 - age / 7.0).exp() } else { 0.0 }

  pen.at(point_of(wok), () => {
    pen.tube("M-164 130 V-130", 5.0, wood)
    pen.at(Point(-184.0, -150.0), turn: -0.06, () => draw_awning(pen, 6, berry))
    pen.at(Point(-96.0, 30.0), wide: 1.4, tall: 1.4, () => {
      draw_legs(pen)
      cook.draw_arm(pen, Point(-28.0, -18.0), Point(-13.0, -6.0))
      cook.draw(pen, if scene.game().place is :in_wok { :watchful } else { :delighted })
      pen.shape("M-8 -37 H10 L2 -26 Z", berry)
      cook.draw_arm(pen, Point(14.0, -12.0), Point(22.0, -22.0 - 10.0 * flick))
    })

    draw_flames(pen, scene.clock(), flick)
    draw_cart(pen)
    pen.at(Point(0.0, -22.0 * flick), turn: -0.12 * flick, () => {
      pen.tube("M-40 2 L-62 -1", 4.0, wood)
      pen.shape("M-46 -2 H46 Q36 28 0 28 Q-36 28 -46 -2 Z", ink.mixed(steel, 0.22))
      pen.shine("M-32 7 Q-26 17 -14 20")
    })
  })
}

// A striped awning with a scalloped edge, to the right of the origin.
pub fn draw_awning(pen: Pen, stripes: Int, color: Color) {
  for stripe in 0..stripes {
    pen.shape(
      "M{stripe * 24} 0 h24 v22 a12 10 0 0 1 -24 0 Z",
      if stripe % 2 == 0 { color } else { cream },
    )
  }
}

fn draw_flames(pen: Pen, clock: F64, flare: F64) {
  for tongue in -2..=2 {
    height = 1.0 + 0.18 * (clock * 0.25 + F64(tongue) * 2.4).sin() + flare * 2.2
    pen.at(Point(F64(tongue) * 12.0, 48.0), turn: F64(tongue) * 0.22, tall: height, () => {
      pen.rimless().shape("M0 0 C-16 -6 -6 -22 0 -36 C6 -22 16 -6 0 0", berry)
      pen.rimless().shape("M0 0 C-9 -4 -4 -14 0 -24 C4 -14 9 -4 0 0", gold)
    })
  }
}

fn draw_cart(pen: Pen) {
  pen.shape("M-34 44 H34 L28 72 H-28 Z", steel)
  for bottle, color in [berry, gold] {
    pen.shape("M{-152 + bottle * 17} 70 v-18 l3 -5 v-7 h6 v7 l3 5 v18 Z", color)
  }

  pen.box(-170.0, 76.0, 208.0, 76.0, 8.0, jade)
  for tile in 0..6 {
    pen.shape(
      "M{-146 + tile * 32} 94 l14 14 l-14 14 l-14 -14 Z",
      [butter, enamel.rose, mint][tile % 3],
    )
  }

  pen.box(-178.0, 68.0, 224.0, 12.0, 5.0, cream)
  for axle in [-128.0, -4.0] {
    pen.disc(axle, 154.0, 22.0, ink)
    pen.disc(axle, 154.0, 14.0, cream)
    pen.disc(axle, 154.0, 4.0, berry)
  }
}
