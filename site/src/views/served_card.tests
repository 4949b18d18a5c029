import test_tabs { BrowserTab, TestColor, css, wait }
import ../art/colors { chilli_red, cream, lime_green, stem_green }
import ../helpers {
  aim, card_heading, choose, cross_by_bus, jump_to, listed_tallies, open_game, open_with_progress,
  set_aim, sign_caption, sign_title, tallies, wait_for_card, wait_for_landing,
}
import ../rules/menu { Evening }

with test_tabs

// A place in the card's picture, which is 180 wide, and the color of what may be there.
const dish_marks: List<(Text, F64, F64, TestColor)> = [
  ("morning glory", 90.0, 49.0, stem_green),
  ("garlic", 42.0, 51.0, cream),
  ("chilli", 140.0, 52.0, chilli_red),
  ("lime", 114.0, 60.0, lime_green),
]

fn in_dish(tab: BrowserTab) -> List<Text> {
  picture = css(".served canvas")
  scale = tab.bounding_box(picture).width / 180.0
  dish_marks
    .filter(((_, x, y, color)) => tab.color_at(picture, x * scale, y * scale) == color)
    .map(mark => mark.0)
}

test "the card shows the dish with just the spices that were gathered, and no stars" {
  set_time_limit(120s)
  (reach, height, words, shown) = each(
    (20, 3, "Morning glory, perfectly plain.", "morning glory"),
    (19, 16, "Morning glory with garlic.", "morning glory, garlic"),
  )
  tab = open_game()
  set_aim(tab, reach, height)
  cross_by_bus(tab)
  for (wide, tall) in [(320, 480), (480, 320), (800, 560)] {
    tab.resize(wide, tall)
    expect tab.texts(css(".dish")) == [words] and in_dish(tab).join(", ") == shown
    expect tab.count(css(".served .stars")) == 0
  }
}

test "a supper is described, remembered, and followed by the next street" {
  tab = open_game()
  set_aim(tab, 16, 22)
  jump_to(tab, "bus")
  expect sign_caption(tab) == "Street 1 of 8 · 1 of 3 spices"

  // The first chance to reach the plate comes down short of the lime, so this waits a moment more.
  wait_for_landing(tab, "plate!")
  wait(400ms)
  jump_to(tab, "plate!")
  wait_for_card()
  expect tab.texts(css(".dish")) == ["Morning glory with garlic, chilli and lime. Perfect!"]
  expect in_dish(tab) == ["morning glory", "garlic", "chilli", "lime"]
  tab.press("space")
  expect sign_title(tab) == "Baker’s Hoist" and sign_caption(tab) == "Street 2 of 8 · 0 of 3 spices"
  expect tab.is_visible("Toss")

  tab.reload()
  expect sign_title(tab) == "Baker’s Hoist"
  expect tallies(tab)[0] == "1 of 8 suppers served, with 3 of 24 spices."
}

test "a Space that's still down from the last jump doesn't dismiss the diner's card" {
  tab = open_game()
  jump_to(tab, "bus")
  wait_for_landing(tab, "plate!")
  tab.key_down("space")
  wait(3s)
  tab.key_repeat("space")
  tab.key_up("space")
  expect tab.is_visible("Supper is served!")

  // A new press does, however long it's held.
  tab.key_down("space")
  tab.key_repeat("space")
  tab.key_up("space")
  expect sign_title(tab) == "Baker’s Hoist"
}

test "cooking again keeps the aim, and a plainer supper keeps the record" {
  tab = open_with_progress(`{"spices": {"bus_stop_lane": 2, "bell_alley": 0, "rush_hour": 3}}`)
  choose(tab, "Bus Stop Lane")
  set_aim(tab, 20, 3)
  cross_by_bus(tab)
  expect tab.texts(css(".dish")) == ["Morning glory, perfectly plain."]
  tab.click("Cook it again")
  expect aim(tab) == ["20", "3"] and tab.is_visible("Toss")

  tab.click("Streets")
  expect listed_tallies(tab)[0] == "3 of 8 suppers served, with 5 of 24 spices."
  expect tab.texts(css(".orders button > span"))[..4]
    == ["Served, 2 of 3", "Still hungry", "Served, 0 of 3", "Served, 3 of 3"]
}

test "the evening ends with its last supper, even if that's on a street that was skipped" {
  later = Evening.all[1..].map(order => "\"{order.name}\": 1").join(", ")
  tab = open_with_progress(`{"spices": {` + later + `}}`)
  cross_by_bus(tab)
  expect card_heading(tab) == "The evening is served!"
  expect tab.texts(css(".tally")) == ["8 of 8 suppers served, with 7 of 24 spices."]
}

test "the last street takes every kind of jump, and ends the evening" {
  set_time_limit(180s)
  earlier = Evening.all[..7].map(order => "\"{order.name}\": 1").join(", ")
  tab = open_with_progress(`{"spices": {` + earlier + `, "grand_parade": 3}}`)
  choose(tab, "Grand Parade")
  tab.press("c")
  for landing in ["bus", "hoist", "skytrain", "pot lid", "bicycle", "plate!"] {
    jump_to(tab, landing)
  }

  wait_for_card()
  expect tab.is_visible("The evening is served!")
  expect tab.texts(css(".tally")) == ["8 of 8 suppers served, with 10 of 24 spices."]
  tab.click("Night orders")
  expect sign_title(tab) == "Night Order 1"
  tab.click("Streets")
  expect tab.count(css(".orders .won")) == 10
}
