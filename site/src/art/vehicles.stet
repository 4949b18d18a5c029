// Vehicles are drawn facing right, with the origin on the ground below the tray. `rolled` is how
// far one has gone, which turns its wheels.
import ./enamel { Color, berry, butter, cream, gold, ink, jade, mint, steel, teal, wood }
import ./pen { Pen }
import ./people { Person, skins }
import ./point { Point }

pub fn draw_bus(pen: Pen, paint: Color, rolled: F64) {
  pen.box(-108.0, -108.0, 216.0, 94.0, 18.0, cream)
  pen.shape("M-108 -60 H108 V-22 Q108 -14 100 -14 H-100 Q-108 -14 -108 -22 Z", paint)
  pen.line("M-105 -50 H105", 4.0, gold)
  for seat in 0..4 {
    draw_window(pen, Point(-96.0 + F64(seat) * 38.0, -96.0), seat)
  }

  pen.shape("M60 -96 H90 Q101 -96 101 -84 V-66 H60 Z", mint)
  draw_head(pen, Point(78.0, -76.0), 1)
  pen.box(98.0, -42.0, 11.0, 12.0, 4.0, butter)
  pen.box(88.0, -23.0, 26.0, 9.0, 4.0, steel)
  pen.box(-114.0, -23.0, 22.0, 9.0, 4.0, steel)
  pen.shine("M-36 -38 H10 M20 -38 h8")
  for axle in [-64.0, 60.0] { draw_wheel(pen, axle, 18.0, rolled) }
}

pub fn draw_tuk_tuk(pen: Pen, paint: Color, rolled: F64) {
  pen.tube("M-48 -40 V-80 M-4 -40 V-80 M50 -44 L40 -80", 2.0, steel)
  pen.at(Point(18.0, -30.0), wide: 0.68, tall: 0.68, () => Person.numbered(3).draw(pen, :watchful))
  pen.shape("M-56 -48 H-10 Q-2 -48 0 -30 H30 L40 -52 Q62 -48 62 -16 H-50 Q-58 -16 -56 -48 Z", paint)
  pen.shape("M-58 -76 Q-58 -90 -42 -90 H30 Q46 -90 50 -76 Z", gold)
  pen.disc(57.0, -38.0, 5.0, butter)
  pen.shine("M-48 -41 H-20 M-46 -84 H-22")
  for axle in [-32.0, 46.0] { draw_wheel(pen, axle, 13.0, rolled) }
}

pub fn draw_bicycle(pen: Pen, paint: Color, rolled: F64) {
  for axle in [-26.0, 42.0] {
    pen.at(Point(axle, -21.0), turn: rolled / 21.0, () => {
      pen.line("M-19 0 H19 M-10 -16 L10 16 M10 -16 L-10 16", 1.0, cream)
      pen.ring(0.0, 0.0, 19.0, 6.5, ink)
      pen.ring(0.0, 0.0, 19.0, 2.5, cream)
    })
  }

  pen.tube("M-26 -21 L-3 -48 L6 -21 Z M6 -21 L33 -50 M42 -21 L30 -66 h-6", 3.0, paint)
  pen.disc(43.0, -63.0, 5.0, gold)
  pen.disc(52.0, -63.0, 5.0, berry)
  pen.shape("M36 -61 H59 L55 -46 H40 Z", wood)
  pedal = Point(6.0 + 9.0 * (rolled / 30.0).cos(), -22.0 + 9.0 * (rolled / 30.0).sin())
  pen.tube("M0 -52 Q{pedal.x + 22.0} {pedal.y - 26.0} {pedal.x} {pedal.y} h5", 7.0, teal)
}

pub fn draw_skytrain(pen: Pen, paint: Color) {
  for axle in [-90.0, -66.0, 66.0, 90.0] { pen.disc(axle, -7.0, 7.0, steel) }
  pen.shape("M-134 -10 Q-134 -76 -100 -76 H100 Q134 -76 134 -10 Z", cream)
  pen.shape("M-134 -10 L-133 -28 H133 L134 -10 Z", paint)
  for seat in 0..5 {
    draw_window(pen, Point(-91.0 + F64(seat) * 38.0, -65.0), seat)
  }

  pen.shape("M100 -65 Q120 -65 125 -36 H100 Z M-100 -65 Q-120 -65 -125 -36 H-100 Z", mint)
  pen.shine("M-110 -20 H-40 M-30 -20 h10")
}

pub fn draw_basket(pen: Pen) {
  pen.shape("M-44 -42 H44 L36 0 H-36 Z", wood)
  pen.faded(
    0.6,
    () => pen.line("M-38 -27 H38 M-36 -14 H36 M-22 -40 V-3 M0 -40 V-3 M22 -40 V-3", 2.0, butter),
  )
  pen.box(-60.0, -48.0, 120.0, 9.0, 4.0, gold)
}

// The front of a bus or a tuk-tuk, which shows while it turns.
pub fn draw_front(pen: Pen, paint: Color, width: F64, height: F64) {
  half = width / 2.0
  for side in [-half + 3.0, half - 15.0] { pen.box(side, -22.0, 12.0, 22.0, 4.0, ink) }
  pen.box(-half, -height, width, height - 14.0, 12.0, cream)
  pen.box(-half, -height * 0.55, width, height * 0.55 - 14.0, 4.0, paint)
  pen.box(-half + 7.0, -height + 12.0, width - 14.0, height * 0.28, 6.0, mint)
  for side in [-half + 12.0, half - 12.0] { pen.disc(side, -34.0, 6.0, butter) }
}

fn draw_window(pen: Pen, corner: Point, seat: Int) {
  pen.box(corner.x, corner.y, 30.0, 30.0, 6.0, butter)
  if seat % 3 != 1 { draw_head(pen, corner + Point(15.0, 20.0), seat) }
}

fn draw_head(pen: Pen, middle: Point, seat: Int) {
  pen.at(middle, () => {
    pen.disc(0.0, 0.0, 9.0, skins[seat % skins.size])
    pen.rimless().shape("M-9 3 Q-11 -10 1 -10 Q8 -10 9 -3 Q0 -3 -3 -5 Q-4 1 -9 3", ink)
    pen.line("M1 1 v.5 M5.5 1 v.5", 1.8, ink)
  })
}

fn draw_wheel(pen: Pen, axle: F64, radius: F64, rolled: F64) {
  pen.at(Point(axle, -radius), turn: rolled / radius, () => {
    pen.disc(0.0, 0.0, radius, ink)
    pen.disc(0.0, 0.0, radius * 0.58, cream)
    pen.line("M-4 0 H4 M0 -4 V4", 2.0, berry)
  })
}
