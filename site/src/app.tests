import test_tabs { BrowserTab, becomes_true, css, wait }
import ./helpers {
  aim, canvas, forecast, jump_to, open_game, open_street, status, wait_for_landing,
}
import ./keys
import ./windows { every_window }

with test_tabs

test "the street is painted from edge to edge, in any shape of window and at any density" {
  set_time_limit(120s)
  tab = open_game()
  (width, height) = each((800, 560), (5120, 400), (400, 5120))
  tab.resize(width, height, pixel_ratio: each(1.0, 1.75, 3.0))
  wait(100ms)
  box = tab.bounding_box(canvas())
  expect tab.color_at(canvas(), 2.0, 2.0).a == 255
  expect tab.color_at(canvas(), box.width - 2.0, box.height - 2.0).a == 255
}

test "the first street is crossed by bus, without touching the aim" {
  tab = open_game()
  jump_to(tab, "bus")
  expect status(tab).starts_with("A bus stretches your jump long.")
  jump_to(tab, "plate!")
  expect status(tab) == "The waiter catches you without looking."
}

test "the arrow keys and the sliders aim, within the cook's limits" {
  tab = open_game()
  for key in ["up", "up", "down", "left", "left", "left", "right"] { tab.press(key) }
  expect aim(tab) == ["13", "16"]
  tab.type("Reach", "29")
  tab.focus("Toss")
  for _ in 0..3 { tab.press("right") }
  expect aim(tab) == ["30", "16"]
  tab.press_in("Height", "left")
  expect aim(tab) == ["30", "15"]
}

test "a drag aims without tossing, and a tap tosses without aiming" {
  tab = open_game()
  tab.point_at(canvas(), 300.0, 200.0)
  tab.pointer_down()
  tab.point_at(canvas(), 330.0, 140.0)
  tab.pointer_up()
  tab.point_at(canvas(), 400.0, 200.0)
  expect aim(tab) == ["20", "25"] and tab.is_visible("Toss")

  tab.pointer_down()
  tab.point_at(canvas(), 405.0, 200.0)
  tab.pointer_up()
  expect aim(tab) == ["20", "25"] and status(tab) == "Wheee!"
}

// Each path starts at (300, 200).
const presses: List<(List<(F64, F64)>, Text, Text, Bool)> = [
  ([(307.0, 200.0)], "15", "15", true),
  ([(308.0, 200.0)], "16", "15", false),
  ([(330.0, 200.0), (300.0, 200.0)], "15", "15", false),
  ([(500.0, 380.0)], "30", "1", false),
  ([(500.0, 380.0), (312.0, 188.0)], "17", "17", false),
]

test "a press is a drag once it has moved 8 pixels, and aims by where it is from where it began" {
  (path, reach, height, tosses) = each(presses)
  tab = open_game()
  tab.point_at(canvas(), 300.0, 200.0)
  tab.pointer_down()
  for (x, y) in path { tab.point_at(canvas(), x, y) }
  tab.pointer_up()
  expect aim(tab) == [reach, height] and (status(tab) == "Wheee!") == tosses
}

test "neither an interrupted touch nor a second finger tosses" {
  tab = open_game()
  tab.finger_down(canvas(), 300.0, 200.0)
  tab.cancel_touch()
  tab.finger_down(canvas(), 300.0, 200.0)
  tab.finger_down(canvas(), 500.0, 200.0, finger: 2)
  tab.finger_up(finger: 2)
  tab.finger_move(canvas(), 270.0, 200.0)
  tab.finger_up()
  expect aim(tab) == ["10", "15"] and tab.is_visible("Toss")
}

test "a palm that the screen rejects doesn't end a drag" {
  tab = open_game()
  tab.point_at(canvas(), 300.0, 200.0)
  tab.pointer_down()
  tab.finger_down(canvas(), 500.0, 200.0)
  tab.cancel_touch()
  tab.point_at(canvas(), 330.0, 140.0)
  expect aim(tab) == ["20", "25"]
}

type Stray = rests | lifts | is_canceled

fn brush(tab: BrowserTab, distance: F64, stray: Stray) {
  tab.finger_down(canvas(), 500.0, 200.0)
  tab.finger_move(canvas(), 500.0 + distance, 200.0)
  match stray {
    :rests => return
    :lifts => tab.finger_up()
    :is_canceled => tab.cancel_touch()
  }
}

test "a drag still aims and a tap still tosses, whatever another pointer does meanwhile" {
  set_time_limit(120s)
  tab = open_game()
  (end_x, reach, button) = each((330.0, "20", "Toss"), (302.0, "15", "Jump"))
  tab.point_at(canvas(), 300.0, 200.0)
  tab.pointer_down()
  brush(tab, each(0.0, 60.0), each(Stray.all))
  expect aim(tab) == ["15", "15"] and tab.is_visible("Toss")
  tab.point_at(canvas(), end_x, 200.0)
  tab.pointer_up()
  expect aim(tab) == [reach, "15"] and tab.is_visible(button)
}

test "a touch that a dialog interrupts doesn't toss, or block the next one" {
  tab = open_game()
  tab.finger_down(canvas(), 60.0, 200.0)
  tab.press("s")
  tab.finger_up()
  tab.press("escape")
  expect tab.is_visible("Toss")
  tab.tap(canvas())
  expect status(tab) == "Wheee!"
}

test "the aim is locked after the toss, until you go back to the wok" {
  tab = open_game()
  expect tab.is_disabled("Back to the wok")
  jump_to(tab, "bus")
  tab.press("up")
  expect aim(tab) == ["15", "15"] and tab.is_disabled("Height")
  tab.click("Back to the wok")
  wait(1.5s)
  tab.press("up")
  expect aim(tab) == ["15", "16"]
}

test "a miss returns to the wok, with the aim as it was" {
  tab = open_game()
  tab.type("Reach", "1")
  expect forecast(tab) == "misses"
  if each(true, false) { tab.click("Toss") } else { tab.press_in("Toss", "enter") }
  expect becomes_true(3s, () => status(tab).starts_with("No harm done."))
  wait(1.5s)
  expect tab.is_visible("Toss") and aim(tab) == ["1", "15"]
}

test "a rider jumps as the pointer goes down, before the preview can change" {
  tab = open_game()
  jump_to(tab, "bus")
  wait_for_landing(tab, "plate!")
  tab.point_at(each(canvas(), css(".go")), 20.0, 20.0)
  tab.pointer_down()
  expect status(tab) == "Wheee!"
  expect becomes_true(3s, () => status(tab) == "The waiter catches you without looking.")
}

test "a jump waits in the air while the tab is hidden" {
  tab = open_game()
  tab.press("space")
  tab.hide()
  wait(1m)
  tab.show()
  wait(300ms)
  expect status(tab) == "Wheee!"
  expect becomes_true(3s, () => status(tab) != "Wheee!")
}

test "a key that's held down doesn't jump again on landing" {
  tab = open_game()
  wait_for_landing(tab, "bus", limit: 10s)
  tab.key_down("space")
  wait(2s)
  tab.key_repeat("space")
  expect status(tab).starts_with("A bus")
}

test "no key but an arrow does anything more for being held, whatever happens meanwhile" {
  set_time_limit(120s)
  shortcuts = keys.all_commands.map(command => Text(command.keys))
  key = each(shortcuts.filter(key => key is not "up" | "down" | "left" | "right") + ["enter"])
  tab = open_game()
  tab.focus("Toss")
  for landing in ["bus", "plate!"] {
    wait_for_landing(tab, landing)
    tab.press("space")
    tab.key_down(key)
    wait(3s)
    before = tab.screen()
    tab.key_repeat(key)
    tab.key_up(key)
    expect tab.screen() == before

    // Some of the keys open a dialog.
    tab.press("escape")
  }
}

test "the controls fit a phone, either way up, and a monitor" {
  (width, height) = each((360, 640), (740, 360), (568, 320), (1280, 720))
  tab = open_game(width: width, height: height)
  dock = tab.bounding_box(css(".dock"))
  expect not tab.overflows_horizontally(css("html")) and dock.height < F64(height) * 0.4
  for box in tab.bounding_boxes(css(".dock :is(p, label, button)")) {
    expect dock.y <= box.y and box.y + box.height <= F64(height)
  }
}

test "in any window from 320 by 480, either way up, the street has most of the room" {
  set_time_limit(5m)

  // This street opens with the longest words.
  tab = open_street("Bell Alley")
  for (width, height) in every_window() {
    tab.resize(width, height)
    street = tab.bounding_box(canvas())
    expect street.height > F64(height) / 2.0
    expect not tab.overflows_horizontally(css("html, .dock :is(label, button)"))
    controls = tab.bounding_boxes(css(".dock :is(p, label, button)"))
    for box in controls {
      expect street.height <= box.y and box.y + box.height <= F64(height)
      expect controls.count(other => other.overlaps(box)) == 1
    }
  }
}

test "a hopeless toss is pointed out, and the cook's own gets under the lanterns" {
  tab = open_street("Lantern Market")
  tab.type("Height", "28")
  jump_to(tab, "tuk-tuk")
  wait(1s)
  expect status(tab).starts_with("This toss has no sure way on from here.")
  tab.press("c")
  expect aim(tab) == ["15", "28"]

  tab.press("r")
  wait(1.5s)
  tab.click("Ask the cook")
  expect aim(tab) == ["20", "8"] and status(tab).starts_with("“This toss gets across,”")
  jump_to(tab, "tuk-tuk")
  wait(2s)
  expect status(tab).starts_with("A tuk-tuk nudges")
}

test "muting is remembered" {
  tab = open_game()
  tab.click("Mute")
  tab.reload()
  expect tab.attribute("Mute", "aria-pressed") == "true"
  tab.press("m")
  expect tab.attribute("Mute", "aria-pressed") == "false"
}

test "the help opens by key, and keys don't reach the street behind it" {
  tab = open_game()
  tab.press("?")
  expect tab.is_visible("Aim higher") and tab.has_text(css(".help"), "no sure way across")
  expect tab.has_text(css(".help"), "a hundred night orders")
  expect tab.has_text(css(".help"), "Carry my suppers")
  tab.press("up")
  tab.press("space")
  tab.click("Close")
  expect aim(tab) == ["15", "15"] and tab.is_visible("Toss")
}

test "nothing breaks when someone presses things at random" {
  set_time_limit(120s)
  open_game().run_random_steps(40)
}
