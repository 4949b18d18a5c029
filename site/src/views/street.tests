import test_tabs { BrowserTab, TestColor, becomes_true, wait }
import ../art/colors { cream, gold }
import ../helpers { canvas, choose, forecast, jump_to, open_game, set_aim, wait_for_landing }

with test_tabs

// In a tall window that's 760 wide, the street is drawn at full size, from the bottom left corner.
fn color_in_street(tab: BrowserTab, x: F64, y: F64) -> TestColor {
  tab.color_at(canvas(), x, tab.bounding_box(canvas()).height - y)
}

test "the dots lie on the toss's arc, and turn gold when it will land" {
  tab = open_game(width: 760, height: 950)
  wait(6s)

  // This toss leaves (190, 215) at (2, 6.4) pixels a tick. These are its points at 20, 40 and 60.
  dots = [(230.0, 311.0), (270.0, 343.0), (310.0, 311.0)]
  expect dots.all(((x, y)) => not [cream, gold].has(color_in_street(tab, x, y)))
  set_aim(tab, 16, 10)
  wait(100ms)
  for (outlook, color) in [("misses", cream), ("lands on the bus", gold)] {
    expect becomes_true(10s, () => forecast(tab) == outlook)
    for (x, y) in dots { expect color_in_street(tab, x, y) == color }
  }
}

test "far from the wok, the dots from a still pot lid show the same toss again" {
  set_time_limit(120s)

  // Lantern Market is 2,220 pixels long, so this window shows all of it at half size.
  tab = open_game(width: 1110, height: 540)
  choose(tab, "Lantern Market")
  tab.click("See the whole street")
  tab.click("Ask the cook")
  for landing in ["tuk-tuk", "bus", "pot lid"] { jump_to(tab, landing) }
  wait_for_landing(tab, "tuk-tuk", limit: 10s)

  // The lid is at (1300, 190), and the cook's toss is (2.4, 6.16) pixels a tick.
  for (x, y) in [(1348.0, 281.2), (1396.0, 308.4), (1444.0, 271.6)] {
    expect color_in_street(tab, x / 2.0, y / 2.0) == gold
  }
}

test "a bus's tray is drawn at the end of its route when the rules put it there" {
  tab = open_game(width: 760, height: 950)

  // A bus turns at (360, 255) on tick 380, and both are far from there 80 ticks later.
  wait(6.2s)
  expect color_in_street(tab, 390.0, 251.0) == gold
  wait(1.3s)
  expect color_in_street(tab, 390.0, 251.0) != gold
}

test "the canvas is labeled evening or night, and seeing the whole street lasts until a reload" {
  tab = open_game()
  expect tab.name_of(canvas()) == "An evening street in enamel tiles"
  tab.press("z")
  expect tab.attribute("See the whole street", "aria-pressed") == "true"
  choose(tab, "Night Order 14")
  expect tab.attribute("See the whole street", "aria-pressed") == "true"
  expect tab.name_of(canvas()) == "A night street in enamel tiles"
  tab.reload()
  expect tab.attribute("See the whole street", "aria-pressed") == "false"
}
