import test_tabs { css, wait }
import ../helpers {
  listed_tallies, open_game, open_street, open_with_progress, sign_caption, sign_title, status,
}

with test_tabs

test "the list shows all hundred night orders under the eight streets, each with its record" {
  tab = open_with_progress(
    `{"spices": {"bell_alley": 2, "night_2": 0, "night_3": 3, "night_100": 1}}`
  )
  tab.click("Streets")
  expect listed_tallies(tab) == [
    "1 of 8 suppers served, with 2 of 24 spices.",
    "3 of 100 night orders served, with 4 of 300 spices.",
  ]
  expect tab.texts(css(".night-orders strong")) == List.filled_by(100, index => "{index + 1}")
  records = tab.texts(css(".night-orders button > span"))
  expect records[..3] == ["Still hungry", "Served, 0 of 3", "Served, 3 of 3"]
  expect records[99] == "Served, 1 of 3" and records.count(words => words == "Still hungry") == 97
  expect tab.texts(css(".fed strong")) == ["2", "3", "100"]
  expect tab.bounding_box("Go to Night Order 1").y > tab.bounding_box("Go to Grand Parade").y
}

test "on the smallest phone, order 100 can be chosen by finger or by keys" {
  set_time_limit(120s)
  (width, height) = each((320, 480), (480, 320))
  tab = open_game(width: width, height: height)
  tab.tap("Streets")
  expect not tab.overflows_horizontally(css("html, dialog, dialog div, .night-orders button"))
  by_finger = each(true, false)
  if by_finger { tab.scroll_by(css("dialog > div"), 0.0, 9000.0) } else { tab.press("end") }
  tile = tab.bounding_box("Go to Night Order 100")
  expect 0.0 <= tile.y and tile.y + tile.height <= F64(height) and tile.x + tile.width <= F64(width)
  expect min(tile.width, tile.height) >= 40.0 and not tile.overlaps(tab.bounding_box("Close"))
  if by_finger { tab.tap("Go to Night Order 100") } else { tab.press("enter") }
  expect sign_title(tab) == "Night Order 100" and sign_caption(tab) == "100 of 100 · 0 of 3 spices"
}

test "the list opens at the night order that's being played, and the arrows move through it" {
  tab = open_street("Night Order 7")
  tab.press("s")
  for (key, title) in [
    ("down", "Night Order 12"),
    ("right", "Night Order 13"),
    ("up", "Night Order 8"),
    ("up", "Night Order 3"),
    ("up", "Grand Parade"),
    ("down", "Night Order 1"),
    ("tab", "Night Order 2"),
    ("home", "Bus Stop Lane"),
  ] {
    tab.press(key)
    expect tab.is_focused("Go to {title}")
  }
}

test "the arrows stop at the ends of the list, and go on past the end of a row" {
  tab = open_game()
  tab.press("s")
  for (from, key, to) in [
    ("Bus Stop Lane", "up", "Bus Stop Lane"),
    ("Bus Stop Lane", "left", "Bus Stop Lane"),
    ("Night Order 98", "down", "Night Order 98"),
    ("Night Order 100", "right", "Night Order 100"),
    ("Night Order 5", "right", "Night Order 6"),
    ("Night Order 1", "left", "Grand Parade"),
  ] {
    tab.press_in("Go to {from}", key)
    expect tab.is_focused("Go to {to}")
  }
}

test "a jump waits in the air while a dialog is open" {
  tab = open_game()
  tab.press("space")
  tab.click("Streets")
  wait(4s)
  tab.press("escape")
  expect status(tab) == "Wheee!"

  // The focus is back on the Streets button, and Space still tosses.
  wait(4s)
  tab.press("space")
  expect status(tab) == "Wheee!" and not tab.is_visible("Close")
}
