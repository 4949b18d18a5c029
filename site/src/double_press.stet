// Once a press has closed a dialog or the diner's card, the second half of a double press falls on
// whatever was behind. It mustn't do anything there.
//
// Those two are *covers*. When a press on one ends, it's kept as `first_half`. Each later press is
// compared with that as it begins, and if it's soon and near, `cover_followed` is that cover. From
// the moment that the cover has left the page, that press's events are dropped. It may not have
// left yet, since on a busy page a second touch can begin before the first has closed anything.
//
// The page gets all this by being a `GuardedMain`, and each dialog by being a `GuardedDialog`.
// A claim in app.stet refuses Stet's own Dialog anywhere else.
import browser
import widgets/dialog
import ./art/point { Point }

const covers = "dialog, .served"
const longest_gap_ms = 500.0
const furthest_slip = 30.0

// Where and when a press on a cover ended. It closed that cover if the cover has gone since.
data FirstHalf { cover: Element, at: Point, time: F64 }

var first_half: FirstHalf? = none
var cover_followed: Element? = none

// These use Stet's handlers for the pointer, since in a page test only their events keep its clock.
pub view GuardedMain(children: view(), ...main) {
  <main on.mount={listen()} on.pointerdown={note_down(event)} on.pointerup={note_up(event)} ...>
    children()
  </main>
}

// A pointerdown never leaves a dialog, so `GuardedMain` doesn't hear it.
pub view GuardedDialog(on.close, children: view(), ...dialog) {
  <dialog.Dialog on.close={on.close()} on.pointerdown={note_down(event)} ...>
    children()
  </dialog.Dialog>
}

// Whether a pointerdown is one to act on, which is the main button's, and no second half. A control
// that acts on clicks needn't ask.
pub fn is_deliberate(event: PointerEvent) -> Bool {
  event.button == 0 and not has_gone(cover_followed_by(event))
}

fn note_down(event: PointerEvent) { @cover_followed = cover_followed_by(event) }

fn note_up(event: PointerEvent) {
  if has_gone(@cover_followed) { return }
  cover = browser.event_of(event.handle)?.target_element?.closest(covers) else return
  @first_half = FirstHalf {
    cover,
    at: Point(event.client_x, event.client_y),
    time: event.time_stamp,
  }
}

// These hear each event before any control does, for as long as the page lasts.
fn listen() {
  window.on_pointerdown(_ => @cover_followed = none, capture: true)
  window.on_touchstart(event => drop_if_second_half(event), capture: true, passive: false)
  window.on_mousedown(event => drop_if_second_half(event), capture: true)

  // A click with no count is from the keyboard.
  window.on_click(event => if event.detail > 0 { drop_if_second_half(event) }, capture: true)

  // If the cover goes now, it's the key that closed it.
  window.on_keydown(_ => if not has_gone(@first_half?.cover) { @first_half = none }, capture: true)
}

// This goes by the events' own times, since opening a street can hold up the second one's handler.
fn cover_followed_by(event: PointerEvent) -> Element? {
  first = try @first_half
  slip = Point(event.client_x, event.client_y) - first.at
  is_soon = event.time_stamp - first.time <= longest_gap_ms
  if is_soon and slip.x.hypot(slip.y) <= furthest_slip { first.cover } else { none }
}

fn has_gone(cover: Element?) -> Bool { cover is some(element) and not element.is_connected }

fn drop_if_second_half(event: Event) {
  if not has_gone(@cover_followed) { return }
  event.prevent_default()
  event.stop_propagation()
}
