// Once a press has closed a dialog or the diner's card, the second half of a double press falls on
// whatever was behind. It mustn't do anything there.
import browser
import ./art/point { Point }

const covers = "dialog, .served"
const longest_gap_ms = 500.0
const furthest_slip = 30.0

// The end of the latest press on a cover. It closed that cover if the cover has gone since.
data Release { cover: Element, at: Point, time: F64 }

var release: Release? = none

// The cover that was pressed just before the latest press, and near it. On a busy page, a second
// touch can begin before the first one's click has closed anything.
var followed: Element? = none

// A control that acts as the pointer goes down has to ask this first.
pub fn is_second_half(event: PointerEvent) -> Bool { has_gone(cover_followed_by(event)) }

// A pointerdown never leaves a dialog, so each of those has to call this too.
pub fn note_down(event: PointerEvent) { @followed = cover_followed_by(event) }

pub fn note_up(event: PointerEvent) {
  if has_gone(@followed) { return }
  cover = browser.event_of(event.handle)?.target_element?.closest(covers) else return
  @release = Release { cover, at: Point(event.client_x, event.client_y), time: event.time_stamp }
}

// Keeps a second half from the buttons and the sliders, for as long as the calling task lasts.
pub fn guard_controls() {
  window.on_pointerdown(_ => @followed = none, capture: true)
  window.on_touchstart(event => drop(event), capture: true, passive: false)
  window.on_mousedown(event => drop(event), capture: true)

  // A click with no count is from the keyboard.
  window.on_click(event => if event.detail > 0 { drop(event) }, capture: true)

  // If the cover goes now, it's the key that closed it.
  window.on_keydown(_ => if not has_gone(@release?.cover) { @release = none }, capture: true)
}

// This goes by the events' own times, since opening a street can hold up the second one's handler.
fn cover_followed_by(event: PointerEvent) -> Element? {
  first = try @release
  slip = Point(event.client_x, event.client_y) - first.at
  is_soon = event.time_stamp - first.time <= longest_gap_ms
  if is_soon and slip.x.hypot(slip.y) <= furthest_slip { first.cover } else { none }
}

fn has_gone(cover: Element?) -> Bool { cover is some(element) and not element.is_connected }

fn drop(event: Event) {
  if not has_gone(@followed) { return }
  event.prevent_default()
  event.stop_propagation()
}
