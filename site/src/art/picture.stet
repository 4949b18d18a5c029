// Draws one frame, from the back to the front.
import browser
import ./backdrop { Backdrop }
import ./carriers
import ./glints
import ./hangings
import ./hero
import ./kitchen
import ./pen { Pen }
import ./preview
import ./restaurant
import ./strollers
import ../scene { Scene }

pub fn draw(context: CanvasRenderingContext2D, scene: Scene, backdrop: Backdrop) {
  camera = scene.camera()
  scale = camera.scale * F64(context.canvas.width) / camera.screen.x
  context.set_transform(scale, 0, 0, scale, -camera.left() * scale, -camera.top() * scale)
  context.line_cap = :round
  context.line_join = :round

  pen = Pen { context }
  backdrop.draw(pen, camera)
  glints.draw_path(pen, scene, backdrop)
  strollers.draw(pen, scene)
  restaurant.draw(pen, scene)
  carriers.draw_all(pen, scene)
  kitchen.draw(pen, scene)
  hangings.draw(pen, scene)
  preview.draw(pen, scene)
  glints.draw_burst(pen, scene)
  hero.draw(pen, scene)
}
