// The tiled scenery behind the game. Each layer is glazed once, and then slid past at its own pace.
import browser
import ./camera { Camera }
import ./enamel { Color, cream, ink }
import ./mosaic { Mosaic }
import ./pen { Pen }
import ./point { Point, scatter, scatter_below }
import ./sky
import ./town
import ../rules/menu { Evening, Order }

pub const tile_size = 14.0

// A tile is glazed at this many pixels, so that it stays sharp on a dense screen.
const glazed_size = 22

// A mosaic that's ready to lay, and the sheet that it was glazed on.
data Glaze { pattern: CanvasPattern, sheet: OffscreenCanvasRenderingContext2D }

// `nearness` is 1 for a layer that moves with the street, and less for one that's further off.
data Layer { mosaic: Mosaic, glaze: Glaze, nearness: F64 }

pub type Backdrop {
  pub readonly order: Order,
  stars: Glaze,
  layers: List<Layer>,
  pavement: Glaze,
  moon: Glaze,
}

pub fn Backdrop.new(order: Order) -> Backdrop {
  (seed, dusk) = match order {
    :evening(evening) => (evening.number(), F64(Int(evening)) / F64(Evening.all.size - 1))
    :night(number) => (Evening.all.size + number, sky.deep_night)
  }

  var houses = town.shophouses(seed, dusk)
  if order is :evening(:bus_stop_lane) { town.add_title(edit houses) }
  layers = [
    layer(if order is :night(_) { sky.midnight(seed) } else { sky.sunset(dusk) }, 0.2),
    layer(sky.skyline(seed, dusk), 0.55),
    layer(houses, 1.0),
  ]

  Backdrop {
    order,
    stars: glaze(sky.stars()),
    layers,
    pavement: glaze(town.pavement()),
    moon: glaze(sky.moon()),
  }
}

// Whether the browser has reset its graphics since this was glazed.
pub fn Backdrop.is_wiped(self) -> Bool {
  @stars.is_wiped()
    or @pavement.is_wiped()
    or @moon.is_wiped()
    or @layers.any(layer => layer.glaze.is_wiped())
}

pub fn Backdrop.draw(self, pen: Pen, camera: Camera) {
  sunset_top = @layers[0].top()
  if camera.top() < sunset_top {
    lay(pen, camera, @stars.pattern, 0.2, camera.top(), sunset_top + 1.0)
  }

  for layer in @layers {
    bottom = if layer.nearness < 1.0 { -F64(town.lowest_roof) * tile_size } else { 0.0 }
    lay(pen, camera, layer.glaze.pattern, layer.nearness, layer.top() + 1.0, bottom)
  }

  lay(pen, camera, @pavement.pattern, 1.0, -1.0, camera.bottom())
  if @order is :night(number) { @draw_moon(pen, camera, number) }
}

// It's somewhere new for each night order, and always above the skyline.
fn Backdrop.draw_moon(self, pen: Pen, camera: Camera, number: Int) {
  tiles = Point(F64(24 + scatter_below(30, number, 6)), -F64(45 + scatter_below(4, number, 7)))
  scale = tile_size / F64(glazed_size)
  pen.at(tiles * tile_size + Point(drift(camera, 0.2), 0.0), wide: scale, tall: scale, () => {
    pen.context.fill_style = @moon.pattern
    pen.context.fill_rect(0, 0, 7 * glazed_size, 7 * glazed_size)
  })
}

// A string or a rope has to show against the sky.
pub fn cord_color(order: Order) -> Color {
  if order is :night(_) { cream } else { ink }
}

// The top left corner of the tile that shows at a point, in whichever layer is nearest there.
pub fn Backdrop.tile_behind(self, point: Point, camera: Camera) -> Point {
  row = (-point.y / tile_size).floor().to_int_clamped(-999, 999)
  nearest = @layers.last_where(
    layer => layer.mosaic.get(layer.column_at(point.x, camera), row) is not none
  ) else @layers[0]
  left = F64(nearest.column_at(point.x, camera)) * tile_size + drift(camera, nearest.nearness)
  Point(left, -F64(row + 1) * tile_size)
}

fn Layer.column_at(self, x: F64, camera: Camera) -> Int {
  ((x - drift(camera, @nearness)) / tile_size).floor().to_int_clamped()
}

fn layer(take mosaic: Mosaic, nearness: F64) -> Layer {
  glazed = glaze(mosaic)
  Layer { mosaic, glaze: glazed, nearness }
}

fn Layer.top(self) -> F64 { -F64(@mosaic.rows) * tile_size }

// A distant layer seems to move slowly because it partly follows the camera.
fn drift(camera: Camera, nearness: F64) -> F64 { camera.left() * (1.0 - nearness) }

// Fills a band that's as wide as the screen.
fn lay(pen: Pen, camera: Camera, pattern: CanvasPattern, nearness: F64, top: F64, bottom: F64) {
  scale = tile_size / F64(glazed_size)
  shift = drift(camera, nearness)
  pen.at(Point(shift, 0.0), wide: scale, tall: scale, () => {
    pen.context.fill_style = pattern
    left = (camera.left() - shift) / scale
    pen.context.fill_rect(left, top / scale, camera.width() / scale, (bottom - top) / scale)
  })
}

fn glaze(mosaic: Mosaic) -> Glaze {
  (width, height) = (mosaic.columns * glazed_size, mosaic.rows * glazed_size)
  sheet = blank_sheet(width, height)
  for row in 0..mosaic.rows {
    for column in 0..mosaic.columns {
      color = mosaic.get(column, row) else continue

      // No two tiles come out of the kiln quite the same.
      firing = scatter(column + 31, row + 17) - 0.45
      fired = if firing > 0.0 {
        color.mixed(cream, firing * 0.16)
      } else {
        color.mixed(ink, -firing * 0.08)
      }

      sheet.fill_style = fired.css()
      sheet.fill_rect(
        column * glazed_size,
        height - (row + 1) * glazed_size,
        glazed_size,
        glazed_size,
      )
    }
  }

  sheet.global_composite_operation = :source_atop
  sheet.fill_style = gloss()
  sheet.fill_rect(0, 0, width, height)
  Glaze { pattern: pattern_of(sheet), sheet }
}

// A sheet can be lost when the street's canvas isn't, and its pattern goes with it. It comes back
// with its settings at their defaults, which still shows if there was no frame in between.
fn Glaze.is_wiped(self) -> Bool { @sheet.global_composite_operation != :source_atop }

// The grout, the highlight and the shadow that turn a square of color into a tile.
fn gloss() -> CanvasPattern {
  sheet = blank_sheet(glazed_size, glazed_size)
  sheet.fill_style = "rgb(60 50 80 / 0.15)"
  sheet.rect(0, 0, glazed_size, glazed_size)
  sheet.round_rect(0.8, 0.8, F64(glazed_size) - 1.6, F64(glazed_size) - 1.6, 3.5)
  sheet.fill(:evenodd)
  sheet.stroke_style = "rgb(255 255 255 / 0.2)"
  sheet.line_width = 2
  sheet.line_cap = :round
  sheet.stroke(Path2D("M3.5 12 V6 Q3.5 3.5 6 3.5 H15"))
  pattern_of(sheet)
}

fn blank_sheet(width: Int, height: Int) -> OffscreenCanvasRenderingContext2D {
  OffscreenCanvas(width, height).get_context("2d") else panic("a new canvas has a 2D context")
}

fn pattern_of(sheet: OffscreenCanvasRenderingContext2D) -> CanvasPattern {
  sheet.create_pattern(sheet.canvas, "repeat")
    else panic("a canvas is always ready to be a pattern")
}
