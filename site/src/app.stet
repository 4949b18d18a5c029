import browser
import ./art/backdrop { Backdrop }
import ./art/camera { Camera }
import ./art/pen { Pen }
import ./art/point { Point }
import ./rules/menu { Order }

fn paint(canvas: HTMLCanvasElement) {
  context = canvas.get_context("2d") else return
  canvas.width = canvas.client_width
  canvas.height = canvas.client_height
  order = Order.bus_stop_lane
  camera = Camera.on_all(order.street, Point(F64(canvas.width), F64(canvas.height)))
  context.scale(camera.scale, camera.scale)
  context.translate(-camera.left(), -camera.top())
  Backdrop(order).draw(Pen { context }, camera)
}

view Page() {
  <main class="light">
    <div class="stage">
      <canvas
        role="img"
        aria-label="An evening street in enamel tiles"
        on.mount={paint(element)}
      ></canvas>
    </div>
  </main>
}
