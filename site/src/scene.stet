// A game as it's shown. This turns seconds into ticks, and keeps what only matters to the eye.
import ./art/camera { Camera }
import ./art/point { Point, point_of }
import ./rules/game { Game }
import ./rules/menu { Order }
import ./rules/space { ticks_per_second }

pub type Scene {
  pub readonly order: Order,
  pub readonly game: Game,

  // How much of the next tick has gone by. Things are drawn that far on, so they move smoothly.
  pub readonly lag: F64 = 0.0,
  pub readonly camera: Camera = Camera {},
}

pub fn Scene.new(order: Order) -> Scene { Scene { order, game: Game(order.street) } }

pub fn Scene.advance(edit self, seconds: F64) {
  @lag += seconds * F64(ticks_per_second)
  while @lag >= 1.0 {
    @lag -= 1.0
    @game.tick()
  }
}

pub fn Scene.move_camera(edit self, seconds: F64, screen: Point) {
  goal = Camera.on(@game.street, screen, point_of(@game.position()))
  @camera = @camera.toward(goal, 1.0 - (-3.0 * seconds).exp())
}

pub fn Scene.tray_point(self, index: Int) -> Point {
  tray = @game.street.trays[index]
  point_of(tray.at(@game.time)).toward(point_of(tray.at(@game.time + 1)), @lag)
}
