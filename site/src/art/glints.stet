// The tiles along the morning glory's path, which flash as it goes by and then keep twinkling.
import ./backdrop { Backdrop, tile_size }
import ./enamel { berry, cream, gold, mint, plum, rgb }
import ./pen { Pen }
import ./point { Point, point_of, scatter }
import ../scene { Scene }
import ../scene/trail { Footprint }

const white = rgb(0xffffff)

// White alone is lost on a pale wall, so the tiles on the path itself have dark grout.
const grout = plum.mixed(berry, 0.25)
const grout_width = 2.2

const flash_ticks = 55.0
const burst_ticks = 110.0

pub fn draw_path(pen: Pen, scene: Scene, backdrop: Backdrop) {
  for footprint in scene.trail.footprints {
    flash = max(1.0 - (scene.clock() - F64(footprint.time)) / flash_ticks, 0.0)
    for number in 0..(if flash > 0.0 { 6 } else { 1 }) {
      tile = backdrop.tile_behind(near(footprint, number), scene.camera())
      twinkle = (scene.clock() * 0.06 + scatter(footprint.time, number) * 40.0).sin()
      glow = if number == 0 { 0.92 + 0.08 * twinkle } else { flash * 0.85 }
      pen.faded(glow, () => draw_tile(pen.rimless(), tile, is_on_path: number == 0))

      if number < 2 and twinkle > 0.8 {
        pen.sparkle(tile + Point(3.0, 3.0), (twinkle - 0.8) * (45.0 + 45.0 * flash), white)
      }
    }
  }
}

fn draw_tile(pen: Pen, corner: Point, is_on_path: Bool = false) {
  if is_on_path {
    pen.box(corner.x, corner.y, tile_size, tile_size, 3.0, grout)
  }

  side = tile_size - 2.0 * grout_width
  pen.box(corner.x + grout_width, corner.y + grout_width, side, side, 2.0, white)
}

// A fountain of sparkles for the waiter's catch.
pub fn draw_burst(pen: Pen, scene: Scene) {
  age = scene.ticks_in_place() / burst_ticks
  if scene.game().place is not :on_plate or age >= 1.0 { return }

  for spark in 0..40 {
    throw = Point((scatter(spark, 1) - 0.5) * 520.0, -260.0 - scatter(spark, 2) * 420.0)
    place = point_of(scene.game().street.plate) + throw * age + Point(0.0, 480.0 * age * age)
    pen.sparkle(place, 20.0 * (1.0 - age), [cream, gold, berry, mint][spark % 4])
  }
}

// Number 0 is on the path itself, and the rest are sprinkled round it.
fn near(footprint: Footprint, number: Int) -> Point {
  if number == 0 { return footprint.point }
  footprint.point
    + Point(scatter(footprint.time, number) - 0.5, scatter(number, footprint.time) - 0.5) * 64.0
}
