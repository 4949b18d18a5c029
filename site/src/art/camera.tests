import ../rules/helpers { likely_toss }
import ../rules/menu { Order, evening_menu, recipe_for, whole_menu }
import ../rules/space { pixels }
import ../rules/toss { Toss }
import ../scene { Scene }

// With its restaurant, this is 2,000 pixels long.
const avenue = Street { trays: [], plate: pixels(1660, 250) }
const monitor = Point(1000.0, 700.0)

test "the camera follows its focus, and stops at the ends of the street" {
  (focus, left) = each((100.0, 0.0), (900.0, 400.0), (1900.0, 1000.0))
  view = Camera.on(avenue, monitor, Point(focus, -200.0))
  expect (view.left(), view.top(), view.scale) == (left, -700.0, 1.0)
}

test "the camera pulls back to keep a soaring jump in sight" {
  expect Camera.on(avenue, monitor, Point(900.0, -805.0)).top() == -875.0
}

test "the whole street can be seen at once" {
  view = Camera.on_all(avenue, monitor)
  expect (view.left(), view.width()) == (0.0, 2000.0)
}

// The canvas's size in windows of 390 by 800, 320 by 480, and 480 by 320.
const phone = Point(390.0, 570.0)
const small_phone = Point(320.0, 250.0)
const phone_on_its_side = Point(480.0, 208.0)

const frame_rate = 64

// How far the morning glory's leaves and the plate's hoop reach from their middles.
const hero_radius = 45.0
const hoop_radius = 20.0

fn Camera.shows(self, point: Point, radius: F64) -> Bool {
  @left() + radius <= point.x <= @left() + @width() - radius
    and @top() + radius <= point.y <= @bottom() - radius
}

fn show_frame(edit scene: Scene, screen: Point) {
  scene.advance(1.0 / F64(frame_rate))
  scene.move_camera(1.0 / F64(frame_rate), screen)
}

fn after_a_second_on_the_train(screen: Point) -> Scene {
  var scene = Scene(:evening(:skytrain_road))
  recipe = recipe_for(:evening(:skytrain_road))
  scene.aim(recipe.toss)
  while scene.game().place != :riding(2) {
    if recipe.times.has(scene.game().time) { scene.go() }
    show_frame(edit scene, screen)
  }

  for _ in 0..frame_rate { show_frame(edit scene, screen) }
  scene
}

test "an upright phone shows both ends of the jump from the train to the plate" {
  screen = each(phone, small_phone)
  var scene = after_a_second_on_the_train(screen), chances = 0
  for _ in 0..10 * frame_rate {
    if scene.game().preview() is some(flight) and flight.ending is :served {
      expect scene.camera().shows(scene.hero_point(), hero_radius)
      expect scene.camera().shows(point_of(flight.end()), hoop_radius)
      chances += 1
    }

    show_frame(edit scene, screen)
  }

  expect chances > 0
}

test "an upright phone shows the morning glory all the way from the train to the wok" {
  screen = each(phone, small_phone)
  var scene = after_a_second_on_the_train(screen)
  scene.give_up()
  while scene.game().place is not :in_wok {
    show_frame(edit scene, screen)
    expect scene.camera().shows(scene.hero_point(), hero_radius)
  }
}

// Someone who looks at every frame, and expects what they need to be on the screen.
data Viewer { scene: Scene, screen: Point, frames_riding: Int = 0 }

fn Viewer.watch_frame(edit self) {
  (last_camera, last_hero) = (@scene.camera(), @scene.hero_point())
  show_frame(edit @scene, @screen)
  (game, camera) = (@scene.game(), @scene.camera())

  // Once the street's opening sweep is over, the camera never cuts.
  if game.time > 200 {
    expect (camera.middle - last_camera.middle).abs()
      < (@scene.hero_point().x - last_hero.x).abs() + 45.0
    expect 0.97 < camera.scale / last_camera.scale < 1.03
  }

  @frames_riding = if game.place is :riding(_) { @frames_riding + 1 } else { 0 }
  is_settled = @frames_riding >= frame_rate
  if is_settled or game.place is :returning(_, _) {
    expect camera.shows(@scene.hero_point(), hero_radius)
  }

  if is_settled and @scene.crossing.prospect() == :golden and game.preview() is some(flight) {
    expect camera.shows(point_of(flight.end()), hoop_radius)
  }
}

// Gives up after a round of the traffic.
fn Viewer.watch_until(edit self, is_ready: fn(Scene) -> Bool) {
  deadline = @scene.game().time + 960
  while not is_ready(@scene) and @scene.game().time < deadline { @watch_frame() }
}

fn Viewer.watch_jump(edit self) {
  @scene.go()
  @watch_until(scene => scene.game().place is not :flying(_) | :returning(_, _))
}

type Width = Int where 320 <= it <= 1400
type Height = Int where 200 <= it <= 1400
type Exit = on_gold | on_any_landing | at_once | giving_up

test "a rider sees where gold lands, and the way home" (
  order: Order,
  toss: Toss,
  width: Width,
  height: Height,
  exits: [(u8, Exit); 4],
) {
  set_time_limit(120s)
  var viewer = Viewer { scene: Scene(order), screen: Point(F64(width), F64(height)) }
  viewer.scene.aim(likely_toss(order, toss))
  for (dawdle, exit) in exits {
    // Every other jump is gold if it can be, so that the far end of the street is reached too.
    viewer.watch_until(
      scene => scene.crossing.prospect() == :golden and scene.ticks_in_place() > 60.0
    )
    viewer.watch_jump()
    for _ in 0..2 * Int(dawdle) { viewer.watch_frame() }
    match exit {
      :on_gold => viewer.watch_until(scene => scene.crossing.prospect() == :golden)
      :on_any_landing => viewer.watch_until(scene => scene.crossing.prospect() != :poor)
      :at_once => {}
      :giving_up => viewer.scene.give_up()
    }

    viewer.watch_jump()
  }
}

test "with the cook's toss, every tray shows all its gold, and the way home from it" {
  set_time_limit(120s)
  order = each(whole_menu)
  var viewer = Viewer { scene: Scene(order), screen: each(phone, small_phone, phone_on_its_side) }
  viewer.scene.aim(recipe_for(order).toss)
  for round, time in recipe_for(order).times {
    while viewer.scene.game().time < time + round * 960 { viewer.watch_frame() }
    var quitter = copy viewer
    quitter.scene.give_up()
    quitter.watch_until(scene => scene.game().place is :in_wok)
    viewer.watch_jump()
  }

  expect viewer.scene.game().place == :on_plate
}

test "a ride is drawn at one size, which is only smaller than usual if its gold jumps need that" (
  order: Order,
  toss: Toss,
  width: Width,
  height: Height,
) {
  set_time_limit(120s)
  var viewer = Viewer { scene: Scene(order), screen: Point(F64(width), F64(height)) }
  usual = Camera.on(order.street(), viewer.screen, Point {}).width()
  viewer.scene.aim(likely_toss(order, toss))
  loop {
    viewer.watch_until(scene => scene.crossing.prospect() == :golden)
    viewer.watch_jump()
    if viewer.scene.game().place is not :riding(_) or viewer.scene.crossing.is_stranded() { break }

    for _ in 0..3 * frame_rate { viewer.watch_frame() }
    (settled, deadline) = (viewer.scene.camera().width(), viewer.scene.game().time + 960)
    var least = 0.0, most = 0.0
    while viewer.scene.game().time < deadline {
      viewer.watch_frame()
      expect (viewer.scene.camera().width() - settled).abs() < 1.0
      if viewer.scene.crossing.prospect() == :golden
          and viewer.scene.game().preview() is some(flight) {
        distance = point_of(flight.end().minus(flight.arc.from)).x
        least = min(least, distance)
        most = max(most, distance)
      }
    }

    expect usual - 1.0 < settled < max(usual + 1.0, most - least + 120.0)
  }
}

test "in a window of 1280 by 720, the ride on the train isn't drawn any smaller" {
  screen = Point(1280.0, 623.0)
  var scene = after_a_second_on_the_train(screen)
  for _ in 0..10 * frame_rate {
    // The chilli hangs at 768, and has 110 pixels of sky above it.
    expect (scene.camera().height() - 878.0).abs() < 0.5
    show_frame(edit scene, screen)
  }
}

test "no lantern or spice hangs out of sight, above the top of the screen" {
  street = each(whole_menu).street()
  top = Camera.on(street, small_phone, Point {}).top()
  expect street.lanterns.all(lanterns => point_of(lanterns.bottom).y - 52.0 > top)
  expect street.garnishes.all(garnish => point_of(garnish.at).y - 26.0 > top)
}

// Only the night orders have trays and lanterns that need more sky than their spices do.
expect evening_menu.map(order => height_of(order.street()))
  == [700.0, 807.0, 700.0, 700.0, 700.0, 878.0, 914.0, 862.0]
