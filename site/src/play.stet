// The page's state, and everything that the player can do to it.
import ./art/point { Point }
import ./scene { Scene }

pub var scene = Scene(:bus_stop_lane)

pub fn advance(seconds: F64, screen: Point) {
  @scene.advance(seconds)
  @scene.move_camera(seconds, screen)
}
