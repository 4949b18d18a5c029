// Reads the canvas back, and compares it with what the rules say. Nothing here asks the drawing
// code where a thing should be.
import test_tabs { BrowserTab, TestColor, wait }
import ./point { Point }
import ../helpers { canvas, open_game }
import ../rules/game { Game }
import ../rules/menu { Order }
import ../rules/space { Vector, pixels }
import ../rules/street { Spice }
import ../rules/toss { Toss }
import ../rules/traffic { Tray }

with test_tabs

const berry = TestColor { r: 224, g: 92, b: 120, a: 255 }
const cream = TestColor { r: 255, g: 249, b: 233, a: 255 }
const gold = TestColor { r: 247, g: 193, b: 66, a: 255 }
const steel = TestColor { r: 220, g: 230, b: 232, a: 255 }

// A test can't see the page's own game, so it plays a second one in step with it.
data Visit { tab: BrowserTab, scene: Scene }

fn Visit.new(order: Order, toss: Toss) -> Visit {
  tab = open_game(width: 480, height: 360)
  tab.press("s")
  tab.click("Go to {order.title}")
  tab.press("z")
  tab.type("Reach", "{toss.reach}")
  tab.type("Height", "{toss.height}")
  var scene = Scene(order)
  scene.aim(toss)
  Visit { tab, scene }
}

fn Visit.wait_until(edit self, is_ready: fn(Scene) -> Bool) {
  var frames = 0
  while not is_ready(@scene) {
    expect frames < 300
    @scene.advance(0.1)
    frames += 1
  }

  // A small window is quicker to paint.
  @tab.resize(480, 360)
  wait(100ms * frames)
}

// Paints the whole street at full size. A dialog keeps any time from passing meanwhile.
fn Visit.look(edit self) {
  @tab.press("s")
  @tab.resize(@scene.game.street.plate.x / 100 + 340, 1040)
  wait(100ms)
  box = @tab.bounding_box(canvas())
  @scene.move_camera(0.1, Point(box.width.round(), box.height.round()), shows_all: true)
  @tab.press("escape")
}

fn Visit.color(self, place: Vector) -> TestColor {
  camera = @scene.camera
  (x, y) = (F64(place.x) / 100.0 - camera.left(), -F64(place.y) / 100.0 - camera.top())

  // This asks for a pixel's middle, since its corner may be rounded into the one next to it.
  @tab.color_at(canvas(), (x * camera.scale).floor() + 0.5, (y * camera.scale).floor() + 0.5)
}

fn Visit.colors(self, places: [Vector]) -> List<TestColor> { places.map(place => @color(place)) }

// Two places that are `half_width` pixels to either side of `middle`, and `depth` below it.
fn either_side(middle: Vector, half_width: Int, depth: Int = 0) -> List<Vector> {
  [-half_width, half_width].map(x => middle.plus(pixels(x, -depth)))
}

// A thin line or a see-through shape is blended with what's behind it, and so is rounded.
fn is_like(seen: TestColor, wanted: TestColor) -> Bool {
  [seen.r - wanted.r, seen.g - wanted.g, seen.b - wanted.b].all(gap => gap.abs() <= 3)
}

fn glaze_of(tray: Tray) -> TestColor {
  if tray.carrier is :bicycle | :bystander { steel } else { gold }
}

// A place on each spice, from its middle, and the color there.
table mark_of(spice: Spice) -> (Vector, TestColor) {
  :garlic => (pixels(0, -3), cream)
  :chilli => (pixels(2, 0), TestColor { r: 229, g: 62, b: 68, a: 255 })
  :lime   => (pixels(0, 8), TestColor { r: 181, g: 217, b: 119, a: 255 })
}

// Trays pass in front of one another now and then.
fn are_trays_apart(game: Game) -> Bool {
  places = game.street.trays.map(tray => tray.at(game.time))
  places.all(place => places.count(other => is_close(place, other, 100, 20)) == 1)
}

fn is_close(place: Vector, other: Vector, across: Int, up: Int) -> Bool {
  (place.x - other.x).abs() <= across * 100 and (place.y - other.y).abs() <= up * 100
}

test "the trays, the plate, the lanterns and the spices are drawn where a jump meets them" {
  set_time_limit(120s)
  order = each(Order.all)
  street = order.street

  // The weakest toss keeps its dots out of the way.
  var visit = Visit(order, Toss { reach: 1, height: 1 })
  for earliest in [40, 130] {
    visit.wait_until(scene => scene.game.time >= earliest and are_trays_apart(scene.game))
    visit.look()
    time = visit.scene.game.time
    for tray in street.trays {
      expect visit.colors(either_side(tray.at(time), 36, depth: 3)) == [glaze_of(tray); 2]
    }
  }

  expect visit.colors(either_side(street.plate, 43, depth: 0)) == [cream; 2]
  for lanterns in street.lanterns {
    for place in -1..=Int(lanterns.count) {
      papers = visit.colors(either_side(lanterns.bottom.plus(pixels(0, 26 + 52 * place)), 22))
      expect (papers == [berry; 2] or papers == [gold; 2]) == (0 <= place < lanterns.count)
    }
  }

  for garnish in street.garnishes {
    halo = [pixels(-26, 0), pixels(25, 0)].map(edge => garnish.at.plus(edge))
    expect visit.colors(halo).all(seen => is_like(seen, cream))
    (place, color) = mark_of(garnish.spice)
    expect is_like(visit.color(garnish.at.plus(place)), color)
  }
}
