// Reads the canvas back, and compares it with what the rules say. Nothing here asks the drawing
// code where a thing should be.
import test_tabs { BrowserTab, TestColor, wait }
import ./colors { berry, chilli_red, cream, gold, ink, jade, lime_green, steel, stem_green }
import ./point { Point }
import ../helpers {
  aim, canvas, choose, forecast, is_gold, open_game, set_aim, sign_caption, status,
}
import ../rules/flight { Ending, Flight }
import ../rules/game { Game }
import ../rules/menu { Evening, Order, evening_menu, recipe_for }
import ../rules/space { Vector, pixels }
import ../rules/street { Spice }
import ../rules/toss { Toss }
import ../rules/traffic { Tray }

with test_tabs

// A test can't see the page's own game, so it plays a second one in step with it.
data Visit { tab: BrowserTab, scene: Scene }

fn Visit.new(order: Order, toss: Toss) -> Visit {
  tab = open_game(width: 480, height: 360)
  choose(tab, order.title())
  set_aim(tab, toss.reach, toss.height)
  var scene = Scene(order)
  scene.aim(toss)
  Visit { tab, scene }
}

fn Visit.wait_until(edit self, is_ready: fn(Scene) -> Bool) {
  var frames = 0
  while not is_ready(@scene) {
    expect frames < 300
    @scene.advance(0.1)
    frames += 1
  }

  // A small window is quicker to paint.
  @tab.resize(480, 360)
  wait(100ms * frames)
}

fn Visit.go(edit self) {
  @tab.press("space")
  @scene.go()
}

fn Visit.preview(self) -> Flight {
  @scene.game().preview() else panic("there's nothing to jump from")
}

// Paints the whole street at full size.
fn Visit.look(edit self) {
  @tab.press("z")
  @paint(@scene.game().street.plate.x / 100 + 340, 1040, shows_all: true)
  @tab.press("z")
}

// A dialog keeps any time from passing while the frame is painted.
fn Visit.paint(
  edit self,
  width: Int,
  height: Int,
  pixel_ratio: F64 = 1.0,
  shows_all: Bool = false,
) {
  @tab.press("s")
  @tab.resize(width, height, pixel_ratio: pixel_ratio)
  wait(100ms)
  box = @tab.bounding_box(canvas())
  @scene.move_camera(0.1, Point(box.width.round(), box.height.round()), shows_all: shows_all)
  @tab.press("escape")
}

fn Visit.color(self, place: Vector) -> TestColor {
  camera = @scene.camera()
  (x, y) = (F64(place.x) / 100.0 - camera.left(), -F64(place.y) / 100.0 - camera.top())

  // This asks for a pixel's middle, since its corner may be rounded into the one next to it.
  @tab.color_at(canvas(), (x * camera.scale).floor() + 0.5, (y * camera.scale).floor() + 0.5)
}

fn Visit.colors(self, places: [Vector]) -> List<TestColor> { places.map(place => @color(place)) }

// Two places that are `half_width` pixels to either side of `middle`, and `depth` below it.
fn either_side(middle: Vector, half_width: Int, depth: Int = 0) -> List<Vector> {
  [-half_width, half_width].map(x => middle.plus(pixels(x, -depth)))
}

// A thin line or a see-through shape is blended with what's behind it, and so is rounded.
fn is_like(seen: TestColor, wanted: TestColor) -> Bool {
  [seen.r - wanted.r, seen.g - wanted.g, seen.b - wanted.b].all(gap => gap.abs() <= 3)
}

fn glaze_of(tray: Tray) -> TestColor {
  if tray.carrier is :bicycle | :bystander { steel } else { gold }
}

// A place on each spice, from its middle, and the color there.
table mark_of(spice: Spice) -> (Vector, TestColor) {
  :garlic => (pixels(0, -3), cream)
  :chilli => (pixels(2, 0), chilli_red)
  :lime   => (pixels(0, 8), lime_green)
}

// Trays pass in front of one another now and then.
fn are_trays_apart(game: Game) -> Bool {
  places = game.street.trays.map(tray => tray.at(game.time))
  places.all(place => places.count(other => is_close(place, other, 100, 20)) == 1)
}

fn is_close(place: Vector, other: Vector, across: Int, up: Int) -> Bool {
  (place.x - other.x).abs() <= across * 100 and (place.y - other.y).abs() <= up * 100
}

test "the trays, the plate, the lanterns and the spices are drawn where a jump meets them" {
  set_time_limit(120s)
  order = each(evening_menu + [Order.night(3), :night(51), :night(100)])
  street = order.street()

  // The weakest toss keeps its dots out of the way.
  var visit = Visit(order, Toss { reach: 1, height: 1 })
  for earliest in [40, 130] {
    visit.wait_until(scene => scene.game().time >= earliest and are_trays_apart(scene.game()))
    visit.look()
    time = visit.scene.game().time
    for tray in street.trays {
      expect visit.colors(either_side(tray.at(time), 36, depth: 3)) == [glaze_of(tray); 2]
    }
  }

  expect visit.colors(either_side(street.plate, 43, depth: 0)) == [cream; 2]
  for lanterns in street.lanterns {
    for place in -1..=Int(lanterns.count) {
      papers = visit.colors(either_side(lanterns.bottom.plus(pixels(0, 26 + 52 * place)), 22))
      expect (papers == [berry; 2] or papers == [gold; 2]) == (0 <= place < lanterns.count)
    }
  }

  for garnish in street.garnishes {
    halo = [pixels(-26, 0), pixels(25, 0)].map(edge => garnish.at.plus(edge))
    expect visit.colors(halo).all(seen => is_like(seen, cream))
    (place, color) = mark_of(garnish.spice)
    expect is_like(visit.color(garnish.at.plus(place)), color)
  }
}

fn dots_of(flight: Flight) -> List<Vector> {
  List.filled_by((flight.ticks - 1) / 5, dot => flight.arc.at(5 * (dot + 1)))
}

// The first few dots are behind the morning glory, and the last few behind the mark of the ending.
// In a steep jump, some are behind later dots too.
fn uncovered_dots(flight: Flight) -> List<Vector> {
  dots = dots_of(flight)
  var uncovered = List<Vector>()
  for index, dot in dots {
    if is_close(dot, flight.arc.from, 50, 60) or is_close(dot, flight.end(), 22, 22) { continue }
    if not dots[index + 1..].any(later => is_close(dot, later, 7, 7)) { uncovered.push(dot) }
  }

  expect uncovered.size >= 4
  uncovered
}

// A dot may cover a little of a hoop, or look like a little of one.
fn Visit.has_hoop(self, middle: Vector, radius: Int) -> Bool {
  compass = [(100, 0), (71, 71), (0, 100), (-71, 71), (-100, 0), (-71, -71), (0, -100), (71, -71)]
  compass.count(((x, y)) => @color(middle.plus(Vector { x: x * radius, y: y * radius })) == gold)
    >= 5
}

fn is_clear_of_dots(place: Vector, flight: Flight) -> Bool {
  not is_close(place, flight.end(), 16, 16)
    and not dots_of(flight).any(dot => is_close(place, dot, 8, 8))
}

fn halfway(one: TestColor, other: TestColor) -> TestColor {
  TestColor { r: (one.r + other.r) / 2, g: (one.g + other.g) / 2, b: (one.b + other.b) / 2 }
}

// The ghost is half see-through, so this goes, and compares it with the street that it was over.
fn Visit.go_expecting_ghost(edit self, tray: Tray) {
  flight = @preview()
  meeting = tray.at(@scene.game().time + flight.ticks)
  inside = either_side(meeting, 36, depth: 3).filter(place => is_clear_of_dots(place, flight))
  outside = either_side(meeting, 54, depth: 3).filter(place => is_clear_of_dots(place, flight))
  expect not inside.is_empty() and not outside.is_empty()
  (ghost, beside) = (@colors(inside), @colors(outside))

  @go()
  @look()
  expect @colors(outside) == beside
  bare = @colors(inside)
  for index, seen in ghost { expect is_like(seen, halfway(bare[index], glaze_of(tray))) }

  // A ghost that's over a real tray can't be seen, which is always so for a lid that stands still.
  expect (ghost == bare) == (tray.carrier is :bystander)
}

// The cook's toss on Grand Parade is (1.7, 7.84) pixels a tick. These were worked out by hand.
const parade_jumps: List<(Vector, Text)> = [
  (Vector { x: 170, y: 784 }, "bus"),
  (Vector { x: 510, y: 784 }, "hoist"),
  (Vector { x: 170, y: 1064 }, "skytrain"),
  (Vector { x: 630, y: 784 }, "pot lid"),
  (Vector { x: 170, y: 784 }, "bicycle"),
  (Vector { x: -90, y: 784 }, "plate!"),
]

test "from the wok, a bus, a hoist, the skytrain, a pot lid and a bicycle, the preview is true" {
  set_time_limit(180s)
  (street, recipe) = (Evening.grand_parade.street, recipe_for(:evening(:grand_parade)))
  var visit = Visit(:evening(:grand_parade), recipe.toss)
  for jump, (velocity, landing) in parade_jumps {
    visit.wait_until(scene => scene.game().time >= recipe.times[jump] - 2)
    visit.look()
    flight = visit.preview()
    expect flight.arc.velocity == velocity
    expect forecast(visit.tab) == "lands on the {landing}" and is_gold(visit.tab)
    for dot in uncovered_dots(flight) { expect visit.color(dot) == gold }
    expect visit.has_hoop(flight.end(), if flight.ending is :served { 16 } else { 11 })

    ringed = street.garnishes.filter(garnish => visit.has_hoop(garnish.at, 28))
    promised = visit.scene.game().seasoning + ringed.map(garnish => garnish.spice)
    if flight.ending is :caught(index) {
      visit.go_expecting_ghost(street.trays[index])
    } else {
      visit.go()
    }

    visit.wait_until(scene => scene.game().place is not :flying(_))
    expect visit.scene.game().seasoning == promised
    expect sign_caption(visit.tab) == "Street 8 of 8 · {promised.size} of 3 spices"
  }

  expect visit.scene.game().place == :on_plate and visit.scene.game().seasoning.size == 3
}

// Tosses at the first chance of a catch, and rides until a jump would end as `ending` says.
fn Visit.ride_until(edit self, ending: Ending) {
  @wait_until(scene => scene.game().preview()?.ending is some(:caught(_)))
  @go()
  @wait_until(scene => scene.game().preview()?.ending == ending and scene.ticks_in_place() > 40.0)
}

test "a miss and a bump each have white dots that stop at a cross, and the button says which" {
  set_time_limit(120s)
  (ending, words) = each((Ending.bumped, "bumps a lantern"), (Ending.fell, "misses"))
  var visit = Visit(:evening(:lantern_market), Toss { reach: 15, height: 28 })
  visit.ride_until(ending)
  visit.look()
  flight = visit.preview()
  expect forecast(visit.tab) == words and not is_gold(visit.tab)
  for dot in uncovered_dots(flight) { expect visit.color(dot) == cream }
  cross = either_side(flight.end(), 5, depth: 5) + either_side(flight.end(), 5, depth: -5)
  expect visit.colors(cross) == [berry; 4] and not visit.has_hoop(flight.end(), 11)

  next_dot = flight.arc.at((flight.ticks / 5 + 1) * 5)
  expect visit.color(next_dot) != cream
  visit.go()
  visit.wait_until(scene => scene.game().place is not :flying(_))
  expect status(visit.tab).starts_with("No harm done.")
  visit.wait_until(scene => scene.game().place is :in_wok)
  expect visit.tab.is_visible("Toss") and aim(visit.tab) == ["15", "28"]
}

test "a landing that gets you nowhere has green dots" {
  set_time_limit(120s)
  var visit = Visit(:evening(:bus_stop_lane), Toss {})
  visit.ride_until(:caught(1))
  visit.look()
  expect forecast(visit.tab) == "lands on the bus" and not is_gold(visit.tab)
  for dot in uncovered_dots(visit.preview()) { expect visit.color(dot) == jade }
}

// Where the rules put the morning glory, in a frame that may fall between two ticks.
fn Visit.position(self) -> Vector {
  var next = copy @scene.game()
  next.tick()
  step = next.position().minus(@scene.game().position())
  percent = (@scene.pace.lag * 100.0).to_int_clamped(0, 100)
  @scene.game().position().plus(Vector { x: step.x * percent / 100, y: step.y * percent / 100 })
}

// Its face is light green, with a dark eye to either side of the middle.
fn Visit.has_face_at(self, middle: Vector) -> Bool {
  @color(middle) == stem_green and @colors(either_side(middle, 7)) == [ink; 2]
}

test "the morning glory sits where its dots begin, and flies through them" {
  set_time_limit(120s)
  (street, recipe) = (Evening.bus_stop_lane.street, recipe_for(:evening(:bus_stop_lane)))
  seat = pixels(0, 16)
  var visit = Visit(:evening(:bus_stop_lane), recipe.toss)
  for time in recipe.times {
    visit.wait_until(scene => scene.game().time >= time)
    visit.look()
    flight = visit.preview()
    expect visit.has_face_at(visit.position().plus(seat))
    visit.go()
    for age in [20, 45, 70] {
      visit.wait_until(scene => scene.game().time >= flight.arc.start + age)
      visit.look()
      expect visit.color(visit.position()) == stem_green
    }
  }

  visit.wait_until(scene => scene.game().place is :on_plate and scene.ticks_in_place() > 30.0)
  visit.look()
  expect visit.color(street.plate.plus(seat)) == stem_green
}

test "on a phone's dense screen, with the camera following, the dots still lead to the plate" {
  set_time_limit(120s)
  var visit = Visit(:evening(:bus_stop_lane), recipe_for(:evening(:bus_stop_lane)).toss)
  visit.ride_until(:served)
  visit.paint(390, 800, pixel_ratio: 3.0)
  expect visit.scene.camera().left() > 200.0
  for dot in uncovered_dots(visit.preview()) { expect visit.color(dot) == gold }
  expect visit.color(Evening.bus_stop_lane.street.plate.plus(pixels(0, -8))) == cream
}

test "an upright phone draws the morning glory on the train, and the plate that it would land on" {
  set_time_limit(120s)
  recipe = recipe_for(:evening(:skytrain_road))
  var visit = Visit(:evening(:skytrain_road), recipe.toss)
  for time in recipe.times[..3] {
    visit.wait_until(scene => scene.game().time >= time)
    visit.go()
  }

  visit.wait_until(
    scene => scene.game().preview()?.ending is some(:served) and scene.ticks_in_place() > 60.0
  )
  for (width, height) in [(390, 800), (320, 480)] {
    visit.paint(width, height, pixel_ratio: 3.0)
    expect forecast(visit.tab) == "lands on the plate!"
    expect visit.color(visit.position().plus(pixels(0, 16))) == stem_green
    expect visit.has_hoop(visit.preview().end(), 16)
  }
}

// How light a color looks, from 0 to 255.
fn lightness(color: TestColor) -> Int { (3 * color.r + 6 * color.g + color.b) / 10 }

test "the glinting path stands out from a butter-colored house, long after the jump" {
  set_time_limit(120s)
  var visit = Visit(:evening(:bus_stop_lane), Toss { reach: 16, height: 10 })

  // This toss is at (220, 293), (232, 314) and (244, 329) after 15, 21 and 27 ticks, in front of
  // the second house. These are the corners of those tiles.
  tiles = [pixels(210, 280), pixels(224, 308), pixels(238, 322)]
  edges = tiles.map(tile => tile.plus(pixels(7, 1)))
  middles = tiles.map(tile => tile.plus(pixels(7, 7)))
  visit.wait_until(scene => scene.game().preview()?.ending is some(:caught(_)))
  visit.go()
  visit.wait_until(scene => scene.game().place is :riding(_) and scene.ticks_in_place() > 60.0)
  visit.look()
  wall = visit.color(pixels(203, 315))
  expect wall.r > wall.g > wall.b + 30 and lightness(wall) > 190
  for edge in visit.colors(edges) { expect lightness(edge) < lightness(wall) - 70 }
  for middle in visit.colors(middles) { expect lightness(middle) > 220 }
}

test "a night order is under a dark sky, and the evening's last street isn't" {
  set_time_limit(120s)
  order = each(Order.evening(:grand_parade), :night(1), :night(100))
  var visit = Visit(order, Toss {})
  visit.look()

  // These are a little above the roofs. A star, a cloud or the moon may cover a few.
  sky = visit.colors(List.filled_by(20, step => pixels(7 + step * 56, 553)))
  expect (sky.count(color => lightness(color) < 110) >= 15) == (order is :night(_))
}
