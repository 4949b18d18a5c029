// Two presses in quick succession, of which the first closes a dialog or the diner's card.
import test_tabs { BrowserTab, becomes_true, css, wait }
import ./helpers { aim, canvas, jump_to, open_game, status }

with test_tabs

type Pointer = mouse | finger

// In pixels, from the window's top left corner.
data Spot { x: F64, y: F64 }

fn middle_of(tab: BrowserTab, target: Str) -> Spot {
  tab.focus(target)
  box = tab.bounding_box(target)
  Spot { x: box.x + box.width / 2.0, y: box.y + box.height / 2.0 }
}

fn press(tab: BrowserTab, pointer: Pointer, at: Spot) {
  // A step is aimed from the corner of whatever is in front.
  front = css(if tab.count(css("dialog")) > 0 { "dialog:last-of-type" } else { "main" })
  corner = tab.bounding_box(front)
  (x, y) = (at.x - corner.x, at.y - corner.y)
  match pointer {
    :mouse => {
      tab.point_at(front, x, y)
      tab.pointer_down()
      tab.pointer_up()
    }
    :finger => {
      tab.finger_down(front, x, y)
      tab.finger_up()
    }
  }
}

fn press_twice(tab: BrowserTab, pointer: Pointer, at: Spot) {
  press(tab, pointer, at)
  wait(130ms)
  press(tab, pointer, at)
}

fn sign(tab: BrowserTab) -> List<Text> { tab.texts(css(".sign > *")) }

fn go_on_gold(tab: BrowserTab) {
  expect becomes_true(30s, () => tab.count(css(".go.ready")) == 1)
  tab.press("space")
  expect becomes_true(4s, () => status(tab) != "Wheee!")
}

fn ride_the_bus(width: Int, height: Int) -> BrowserTab {
  tab = open_game(width: width, height: height)
  tab.press("c")
  go_on_gold(tab)
  tab
}

fn is_in_wok(tab: BrowserTab) -> Bool { tab.texts(css(".go strong")) == ["Toss"] }

fn is_on_the_bus(tab: BrowserTab) -> Bool {
  status(tab).starts_with("A bus") and tab.count(css("dialog")) == 0
}

test "a double tap on Close leaves a rider on the bus, and a tap a second later jumps" {
  set_time_limit(120s)
  (width, height) = each((390, 800), (320, 480))
  tab = ride_the_bus(width, height)
  tab.tap(each("Streets", "How to play"))
  wait(1s)
  close = middle_of(tab, "Close")
  press_twice(tab, :finger, close)
  expect is_on_the_bus(tab) and sign(tab)[1] == "Street 1 of 8 · 1 of 3 spices"
  wait(1s)
  press(tab, :finger, close)
  expect status(tab) == "Wheee!"
}

test "just after a tap on Close, Space jumps, and so does a tap elsewhere on the street" {
  set_time_limit(120s)
  (width, height) = each((390, 800), (320, 480))
  tab = ride_the_bus(width, height)
  tab.tap("Streets")
  press(tab, :finger, middle_of(tab, "Close"))
  wait(130ms)
  expect is_on_the_bus(tab)
  if each(true, false) { tab.press("space") } else { tab.tap(canvas()) }
  expect status(tab) == "Wheee!"
}

const devices = [(Pointer.mouse, 1280, 720), (Pointer.finger, 390, 800), (Pointer.finger, 320, 480)]

test "a double press on a street in the list opens it in the wok, with the aim untouched" {
  set_time_limit(120s)
  (pointer, width, height) = each(devices)
  tab = open_game(width: width, height: height)
  tab.press("s")
  press_twice(tab, pointer, middle_of(tab, "Go to Bell Alley"))
  expect sign(tab)[0] == "Bell Alley" and is_in_wok(tab) and aim(tab) == ["15", "15"]
}

test "a double press on the card leads to the wok, and no further" {
  set_time_limit(120s)
  (pointer, width, height) = each(devices)
  (button, title, reach, rise) = each(
    ("Next street", "Baker’s Hoist", "15", "15"),
    ("Cook it again", "Bus Stop Lane", "16", "22"),
  )
  tab = ride_the_bus(width, height)
  jump_to(tab, "plate!")
  wait(2s)
  press_twice(tab, pointer, middle_of(tab, button))
  expect sign(tab)[0] == title and is_in_wok(tab) and aim(tab) == [reach, rise]
}
