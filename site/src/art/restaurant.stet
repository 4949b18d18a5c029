// The terrace across the street, drawn around the plate.
import ./carriers { far_curb }
import ./enamel { berry, butter, cream, gold, ink, jade, mint, plum, rose, steel, teal, wood }
import ./kitchen { draw_awning }
import ./pen { Pen }
import ./people { Person, draw_legs, leg_length, skins }
import ./point { Point, point_of }
import ../rules/menu { Evening, Order }
import ../rules/night/owls { NightOwl, owl_for }
import ../scene { Scene }

// How far below the plate the terrace's floor is.
const floor = 104.0

const waiter = Person { shirt: cream, skin: skins[0], headwear: :cropped }

table diner_of(order: Order) -> Person {
  :evening(evening) => evening_diner(evening)
  :night(number)    => night_diner(owl_for(number))
}

table evening_diner(evening: Evening) -> Person {
  :bus_stop_lane  => Person { shirt: berry, skin: skins[1], headwear: :bun }
  :bakers_hoist   => Person { shirt: butter, skin: skins[0], headwear: :toque }
  :bell_alley     => Person { shirt: jade, skin: skins[2], headwear: :bun }
  :rush_hour      => Person { shirt: wood, skin: skins[1], headwear: :cap }
  :lantern_market => Person { shirt: gold, skin: skins[0], headwear: :bun, hair: plum }
  :skytrain_road  => Person { shirt: teal, skin: skins[1], headwear: :cropped, hair: berry }
  :builders_yard  => Person { shirt: gold, skin: skins[2], headwear: :straw_hat }
  :grand_parade   => Person { shirt: plum, skin: skins[1], headwear: :bun, hair: steel }
}

table night_diner(owl: NightOwl) -> Person {
  :nurse    => Person { shirt: cream, skin: skins[1], headwear: :bun }
  :watchman => Person { shirt: teal, skin: skins[2], headwear: :cap, hair: steel }
  :driver   => Person { shirt: mint, skin: skins[1], headwear: :cap }
  :singer   => Person { shirt: berry, skin: skins[0], headwear: :bun, hair: gold }
  :student  => Person { shirt: steel, skin: skins[0], headwear: :cropped }
  :florist  => Person { shirt: rose, skin: skins[2], headwear: :bun, hair: cream }
  :ferryman => Person { shirt: teal, skin: skins[2], headwear: :straw_hat, hair: steel }
  :printer  => Person { shirt: wood, skin: skins[0], headwear: :cropped, hair: steel }
  :boxer    => Person { shirt: berry, skin: skins[2], headwear: :cropped }
  :sweeper  => Person { shirt: jade, skin: skins[1], headwear: :straw_hat }
  :host     => Person { shirt: plum, skin: skins[0], headwear: :cropped, hair: jade }
  :father   => Person { shirt: mint, skin: skins[1], headwear: :cropped, hair: wood }
  :writer   => Person { shirt: plum, skin: skins[2], headwear: :bun, hair: berry }
}

pub fn draw(pen: Pen, scene: Scene) {
  plate = point_of(scene.game().street.plate)
  pen.at(plate, () => {
    draw_terrace(pen, far_curb - plate.y)
    pen.at(Point(62.0, floor - leg_length * 1.2), wide: 1.2, tall: 1.2, () => draw_waiter(pen))
    pen.shape("M-50 -2 H50 Q40 12 20 12 H-20 Q-40 12 -50 -2 Z", cream)
    pen.line("M-36 4 H36", 2.5, jade)
    draw_table(pen)
    pen.at(Point(240.0, floor - 32.0), wide: -1.2, tall: 1.2, () => draw_diner(pen, scene))
  })
}

// He has his back to the street and his eyes shut, and holds the plate out behind him.
fn draw_waiter(pen: Pen) {
  draw_legs(pen)
  waiter.draw_arm(pen, Point(-42.0, -14.0), Point(-51.0, -41.0))
  waiter.draw(pen, :serene)
  pen.shape("M-13 2 V-27 Q-13 -35 -8 -37 L2 -14 L10 -35 Q13 -32 13 -27 V2 Z", teal)
  pen.shape("M-4 -37 L8 -30 V-37 L-4 -30 Z", berry)
  waiter.draw_arm(pen, Point(16.0, -8.0), Point(32.0, -18.0))
  pen.box(16.0, -20.0, 10.0, 24.0, 2.0, rose)
}

fn draw_diner(pen: Pen, scene: Scene) {
  diner = diner_of(scene.order())
  pen.shape("M-14 4 H10 L14 26 H8 L5 13 H-9 L-12 26 H-18 Z", berry)
  pen.tube("M0 -1 H18 V22 h5", 7.0, teal)
  if scene.game().place is :on_plate {
    wave = (scene.clock() * 0.16).sin() * 5.0
    diner.draw_arm(pen, Point(-28.0, -36.0), Point(-28.0 + wave, -62.0))
    diner.draw_arm(pen, Point(28.0, -36.0), Point(29.0 + wave, -62.0))
    diner.draw(pen, :delighted)
  } else {
    tap = (scene.clock() * 0.09).sin() * 2.0
    diner.draw(pen, :watchful)
    pen.line("M28 {tap - 22.0} l6 -26 M28 {tap - 22.0} l12 -24", 2.0, ink)
    diner.draw_arm(pen, Point(16.0, -14.0), Point(29.0, tap - 27.0))
  }
}

fn draw_table(pen: Pen) {
  pen.tube("M168 60 V{floor - 3.0} m-16 0 h32", 4.0, steel)
  pen.shape("M130 52 H206 L210 74 H126 Z", rose)
  pen.line("M144 55 V71 M160 55 V71 M176 55 V71 M192 55 V71", 5.0, cream)
  pen.disc(156.0, 39.0, 10.0, cream)
  pen.shape("M142 39 H170 Q168 52 156 52 Q144 52 142 39 Z", jade)
  pen.box(180.0, 34.0, 11.0, 18.0, 2.0, gold)
}

fn draw_terrace(pen: Pen, ground: F64) {
  pen.box(112.0, -84.0, 180.0, floor + 84.0, 0.0, butter.mixed(gold, 0.25))
  pen.box(28.0, 58.0, 264.0, floor - 58.0, 3.0, mint)
  for post in [112.0, 292.0] { pen.tube("M{post} -84 V{floor}", 4.0, wood) }
  for stilt in [44.0, 286.0] {
    pen.box(stilt - 7.0, floor, 14.0, max(ground - floor, 16.0), 2.0, mint)
  }

  for bulb in 0..5 {
    pen.faded(0.35, () => pen.rimless().disc(130.0 + F64(bulb) * 36.0, -60.0, 14.0, cream))
    pen.disc(130.0 + F64(bulb) * 36.0, -63.0, 6.0, butter)
  }

  pen.at(Point(94.0, -98.0), () => draw_awning(pen, 9, jade))
  pen.box(22.0, floor, 290.0, 14.0, 5.0, cream)
  pen.line("M32 {floor + 7.0} H302", 3.0, berry)
}
