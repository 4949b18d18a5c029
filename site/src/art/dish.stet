// The finished dish, as the diner's card shows it. A spice that wasn't gathered leaves no gap.
import browser
import ./enamel { cream, jade, mint, steel }
import ./food
import ./pen { Pen }
import ./point { Point }
import ../rules/street { Spice }

// The picture is this wide and half as tall, whatever the size of its canvas.
const width = 180.0

table place_of(spice: Spice) -> Point {
  :garlic => Point(-48.0, 6.0)
  :chilli => Point(48.0, 4.0)
  :lime   => Point(24.0, 20.0)
}

pub fn draw(context: CanvasRenderingContext2D, seasoning: [Spice]) {
  scale = F64(context.canvas.width) / width
  context.set_transform(scale, 0, 0, scale, 90.0 * scale, 48.0 * scale)
  context.line_cap = :round
  context.line_join = :round

  pen = Pen { context }
  pen.oval(0.0, 16.0, 84.0, 24.0, mint)
  pen.line("M-76 16 a76 20 0 0 0 152 0 a76 20 0 0 0 -152 0", 2.0, jade)
  pen.rimless().oval(0.0, 15.0, 64.0, 15.0, mint.mixed(cream, 0.6))
  pen.faded(
    0.9,
    () => pen.line("M-52 -14 q-7 -7 0 -13 t0 -13 M52 -16 q-7 -7 0 -13 t0 -13", 3.5, steel),
  )
  pen.at(Point(0.0, 2.0), wide: 1.15, tall: 1.15, () => food.draw_tangle(pen, :delighted, 0.0, 0.5))
  for spice in seasoning { pen.at(place_of(spice), () => food.draw_spice(pen, spice)) }
}
