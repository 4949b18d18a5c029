import ./point { point_of }
import ../rules/menu { recipe_for }
import ../rules/space { pixels }
import ../scene { Scene }

// With its restaurant, this is 2,000 pixels long.
const avenue = Street { trays: [], plate: pixels(1660, 250) }
const monitor = Point(1000.0, 700.0)

test "the camera follows its focus, and stops at the ends of the street" {
  (focus, left) = each((100.0, 0.0), (900.0, 400.0), (1900.0, 1000.0))
  view = Camera.on(avenue, monitor, Point(focus, -200.0))
  expect (view.left(), view.top(), view.scale) == (left, -700.0, 1.0)
}

test "the camera pulls back to keep a soaring jump in sight" {
  expect Camera.on(avenue, monitor, Point(900.0, -805.0)).top() == -875.0
}

test "the whole street can be seen at once" {
  view = Camera.on_all(avenue, monitor)
  expect (view.left(), view.width()) == (0.0, 2000.0)
}

// The canvas's size in windows of 390 by 800, and 320 by 480.
const phone = Point(390.0, 570.0)
const small_phone = Point(320.0, 250.0)

const frame_rate = 64

// How far the morning glory's leaves and the plate's hoop reach from their middles.
const hero_radius = 45.0
const hoop_radius = 20.0

fn Camera.shows(self, point: Point, radius: F64) -> Bool {
  @left() + radius <= point.x <= @left() + @width() - radius
    and @top() + radius <= point.y <= @bottom() - radius
}

fn show_frame(edit scene: Scene, screen: Point) {
  scene.advance(1.0 / F64(frame_rate))
  scene.move_camera(1.0 / F64(frame_rate), screen)
}

fn after_a_second_on_the_train(screen: Point) -> Scene {
  var scene = Scene(:skytrain_road)
  recipe = recipe_for(:skytrain_road)
  scene.aim(recipe.toss)
  while scene.game.place != :riding(2) {
    if recipe.times.has(scene.game.time) { scene.go() }
    show_frame(edit scene, screen)
  }

  for _ in 0..frame_rate { show_frame(edit scene, screen) }
  scene
}

test "an upright phone shows both ends of the jump from the train to the plate" {
  screen = each(phone, small_phone)
  var scene = after_a_second_on_the_train(screen), chances = 0
  for _ in 0..10 * frame_rate {
    if scene.game.preview() is some(flight) and flight.ending is :served {
      expect scene.camera.shows(scene.hero_point(), hero_radius)
      expect scene.camera.shows(point_of(flight.end()), hoop_radius)
      chances += 1
    }

    show_frame(edit scene, screen)
  }

  expect chances > 0
}

test "an upright phone shows the morning glory all the way from the train to the wok" {
  screen = each(phone, small_phone)
  var scene = after_a_second_on_the_train(screen)
  scene.give_up()
  while scene.game.place is not :in_wok {
    show_frame(edit scene, screen)
    expect scene.camera.shows(scene.hero_point(), hero_radius)
  }
}
