// The canvas, with its frame loop and its pointer.
import browser
import ../art/backdrop { Backdrop }
import ../art/picture
import ../art/point { Point }
import ../double_press
import ../play

// A hidden tab gets no frames, so a longer gap than this doesn't count.
const longest_frame_ms = 100.0

// A browser may refuse a canvas that has more pixels than this along a side.
const most_dots = 8192

pub view StreetCanvas() {
  <canvas
    role="img"
    aria-label="{if play.scene.order() is :night(_) { "A night" } else { "An evening" }} street in enamel tiles"
    class.aiming={play.is_in_wok}
    on.pointerdown={
      if double_press.is_deliberate(event) { play.begin_press(event.id, Point(event.x, event.y)) }
    }
    on.pointermove={play.move_press(event.id, Point(event.x, event.y))}
    on.pointerup={play.end_press(event.id)}
    on.pointercancel={play.cancel_press(event.id)}
    on.mount={await animate(element)}
  ></canvas>
}

fn animate(canvas: HTMLCanvasElement) {
  context = canvas.get_context("2d") else return
  var backdrop = Backdrop(play.scene.order())
  var last_frame = await Window.next_frame()
  loop {
    now = await Window.next_frame()
    play.advance(min(now - last_frame, longest_frame_ms) / 1000.0, fit(canvas))
    last_frame = now
    if backdrop.order != play.scene.order() or backdrop.is_wiped() {
      backdrop = Backdrop(play.scene.order())
    }

    picture.draw(context, play.scene, backdrop)
  }
}

// Gives the canvas as many pixels as it covers, and returns its size on the page.
fn fit(canvas: HTMLCanvasElement) -> Point {
  size = Point(F64(max(canvas.client_width, 1)), F64(max(canvas.client_height, 1)))

  // Both sides have one density, since the picture is scaled by the width alone.
  density = min(min(window.device_pixel_ratio, 2.0), F64(most_dots) / max(size.x, size.y))
  dots = size * density
  (width, height) = (dots.x.to_int_clamped(1, most_dots), dots.y.to_int_clamped(1, most_dots))
  if canvas.width != width { canvas.width = width }
  if canvas.height != height { canvas.height = height }
  size
}
