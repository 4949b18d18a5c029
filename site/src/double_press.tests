// Two presses in quick succession, of which the first closes a dialog or the diner's card.
import test_tabs { BrowserTab, becomes_true, css, role, wait }
import ./helpers {
  aim, canvas, cross_by_bus, is_gold, jump_to, open_game, sign_caption, sign_title, status,
}

with test_tabs

type Pointer = mouse | finger

// In pixels, from the window's top left corner.
data Spot { x: F64, y: F64 }

fn middle_of(tab: BrowserTab, target: Str) -> Spot {
  tab.focus(target)
  box = tab.bounding_box(target)
  Spot { x: box.x + box.width / 2.0, y: box.y + box.height / 2.0 }
}

fn press(tab: BrowserTab, pointer: Pointer, at: Spot, slide: F64 = 0.0) {
  // A step is aimed from the corner of whatever is in front.
  front = css(if tab.count(css("dialog")) > 0 { "dialog:last-of-type" } else { "main" })
  corner = tab.bounding_box(front)
  (x, y) = (at.x - corner.x, at.y - corner.y)
  match pointer {
    :mouse => {
      tab.point_at(front, x, y)
      tab.pointer_down()
      if slide != 0.0 { tab.point_at(front, x + slide, y) }
      tab.pointer_up()
    }
    :finger => {
      tab.finger_down(front, x, y)
      if slide != 0.0 { tab.finger_move(front, x + slide, y) }
      tab.finger_up()
    }
  }
}

fn press_twice(tab: BrowserTab, pointer: Pointer, at: Spot) {
  press(tab, pointer, at)
  wait(130ms)
  press(tab, pointer, at)
}

fn ride_the_bus(width: Int, height: Int) -> BrowserTab {
  tab = open_game(width: width, height: height)
  tab.press("c")
  expect becomes_true(30s, () => is_gold(tab))
  jump_to(tab, "bus")
  tab
}

fn is_in_wok(tab: BrowserTab) -> Bool { tab.texts(css(".go strong")) == ["Toss"] }

fn is_on_the_bus(tab: BrowserTab) -> Bool {
  status(tab).starts_with("A bus") and tab.count(css("dialog")) == 0
}

test "a double tap on Close leaves a rider on the bus, and a tap a second later jumps" {
  set_time_limit(120s)
  (width, height) = each((390, 800), (320, 480))
  tab = ride_the_bus(width, height)
  tab.tap(each("Streets", "How to play"))
  wait(1s)
  close = middle_of(tab, "Close")
  press_twice(tab, :finger, close)
  expect is_on_the_bus(tab) and sign_caption(tab) == "Street 1 of 8 · 1 of 3 spices"
  wait(1s)
  press(tab, :finger, close)
  expect status(tab) == "Wheee!"
}

test "just after a tap on Close, Space jumps, and so does a tap elsewhere on the street" {
  set_time_limit(120s)
  (width, height) = each((390, 800), (320, 480))
  tab = ride_the_bus(width, height)
  tab.tap("Streets")
  press(tab, :finger, middle_of(tab, "Close"))
  wait(130ms)
  expect is_on_the_bus(tab)
  if each(true, false) { tab.press("space") } else { tab.tap(canvas()) }
  expect status(tab) == "Wheee!"
}

const devices = [(Pointer.mouse, 1280, 720), (Pointer.finger, 390, 800), (Pointer.finger, 320, 480)]

test "a double press on a street in the list opens it in the wok, with the aim untouched" {
  set_time_limit(120s)
  (pointer, width, height) = each(devices)
  tab = open_game(width: width, height: height)
  tab.press("s")
  press_twice(tab, pointer, middle_of(tab, "Go to Bell Alley"))
  expect sign_title(tab) == "Bell Alley" and is_in_wok(tab) and aim(tab) == ["15", "15"]
}

test "a double press on the card leads to the wok, and no further" {
  set_time_limit(120s)
  (pointer, width, height) = each(devices)
  (button, title, reach, rise) = each(
    ("Next street", "Baker’s Hoist", "15", "15"),
    ("Cook it again", "Bus Stop Lane", "16", "22"),
  )
  tab = ride_the_bus(width, height)
  jump_to(tab, "plate!")
  wait(2s)
  press_twice(tab, pointer, middle_of(tab, button))
  expect sign_title(tab) == title and is_in_wok(tab) and aim(tab) == [reach, rise]
}

// A tap tosses or clicks, and a drag aims or slides.
fn expect_presses_to_do_nothing(tab: BrowserTab, pointer: Pointer, at: Spot) {
  before = tab.screen()
  for slide in [0.0, if at.x < 100.0 { 40.0 } else { -40.0 }] {
    press(tab, pointer, at, slide: slide)
    expect tab.screen() == before
  }
}

test "whichever control is under a press that closes a dialog, a second press doesn't work it" {
  set_time_limit(120s)
  pointer = each(Pointer.all)

  // In this window, every control shows beside the dialog.
  tab = open_game(width: 1640, height: 320)
  if each(true, false) { jump_to(tab, "bus") }
  for box in tab.bounding_boxes(css("main :is(canvas, button, input)")) {
    spot = Spot { x: box.x + box.width * 0.9, y: box.y + box.height / 2.0 }
    tab.press("s")
    press(tab, pointer, spot)
    expect tab.count(css("dialog")) == 0
    wait(130ms)
    expect_presses_to_do_nothing(tab, pointer, spot)
    wait(500ms)
  }
}

type Cover = list | help | carry_panel | card | list_over_card

fn open_with(cover: Cover, width: Int, height: Int) -> BrowserTab {
  tab = open_game(width: 480, height: 320)
  if cover is :card | :list_over_card { cross_by_bus(tab) }
  tab.resize(width, height)
  if cover is not :card {
    tab.press(if cover is :help { "?" } else { "s" })
  }

  if cover is :carry_panel { tab.press_in(role(:button, "Carry my suppers"), "enter") }
  tab
}

// With no button, it's closed by a press outside it.
const ways_out: List<(Cover, Text?)> = [
  (:list, "Close"),
  (:list, "Go to Night Order 3"),
  (:list, none),
  (:help, "Close"),
  (:help, none),
  (:carry_panel, "Back"),
  (:carry_panel, none),
  (:card, "Cook it again"),
  (:card, "Next street"),
  (:list_over_card, "Go to Rush Hour"),
  (:list_over_card, "Close"),
]

test "however a press closes a dialog or the card, another that's soon and near does nothing" {
  set_time_limit(120s)
  (cover, button) = each(ways_out)
  (pointer, width, height) = each((Pointer.mouse, 800, 560), (Pointer.finger, 320, 480))
  tab = open_with(cover, width, height)
  spot = if button is some(name) { middle_of(tab, name) } else { Spot { x: 3.0, y: 200.0 } }
  covers = tab.count(css("dialog, .served"))
  press(tab, pointer, spot)
  expect tab.count(css("dialog, .served")) < covers
  wait(480ms)
  expect_presses_to_do_nothing(tab, pointer, Spot { x: spot.x + 1.0, y: spot.y - 29.0 })
}

test "a second press only does nothing if it's within both half a second and 30 pixels" {
  set_time_limit(120s)
  pointer = each(Pointer.all)
  (pause, across, up, tosses) = each(
    (490ms, 20.0, 21.0, false),
    (510ms, 0.0, 0.0, true),
    (0ms, 22.0, 23.0, true),
    (0ms, -31.0, 0.0, true),
  )
  tab = open_game()
  tab.press("s")
  press(tab, pointer, Spot { x: 60.0, y: 200.0 })
  wait(pause)
  press(tab, pointer, Spot { x: 60.0 + across, y: 200.0 - up })
  expect is_in_wok(tab) == not tosses
}

test "a press isn't lost for following one that closed nothing, even if a key then did" {
  set_time_limit(120s)
  pointer = each(Pointer.all)
  tab = open_game()
  tab.press("?")
  spot = middle_of(tab, css(".help h2"))
  press(tab, pointer, spot)
  if each(true, false) { tab.press("escape") } else { tab.press_in("Close", "enter") }
  press(tab, pointer, spot)
  expect status(tab) == "Wheee!"
}

test "after a double press, keys and presses elsewhere work at once" {
  set_time_limit(120s)
  pointer = each(Pointer.all)
  tab = open_game()
  tab.press("s")
  press_twice(tab, pointer, middle_of(tab, "Close"))
  tab.press_in(role(:button, "Mute"), "enter")
  expect tab.attribute(role(:button, "Mute"), "aria-pressed") == "true"
  press(tab, pointer, middle_of(tab, "Ask the cook"))
  expect aim(tab) == ["16", "22"] and is_in_wok(tab)
}
