// The night orders, played from end to end in the page.
import test_tabs { BrowserTab, TestColor, becomes_true, css, wait }
import ./helpers {
  aim, canvas, card_heading, choose, go_on_gold, open_game, open_street, open_with_progress,
  serve_as_the_cook_would, set_aim, sign_caption, sign_title, status, tallies, wait_for_card,
}
import ./rules/menu { Order, recipe_for, whole_menu }
import ./rules/toss { Toss }
import ./scene { Scene }

with test_tabs

fn all_served_but(waiting: [Order]) -> Text {
  served = whole_menu.filter(order => not waiting.has(order))
  `{"spices": {` + served.map(order => "\"{order.key()}\": 1").join(", ") + `}}`
}

test "the first night order opens with a warning and a hint, and the cook's toss serves it" {
  set_time_limit(120s)
  tab = open_game()
  expect sign_title(tab) == "Bus Stop Lane"
  expect tallies(tab)[1] == "0 of 100 night orders served, with 0 of 300 spices."
  choose(tab, "Night Order 1")
  expect sign_title(tab) == "Night Order 1" and sign_caption(tab) == "1 of 100 · 0 of 3 spices"
  expect aim(tab) == ["15", "15"]
  wait(1s)
  expect status(tab)
    == "This toss has no sure way across. It’s a long toss tonight. Put your shoulder into it."
  tab.click("Ask the cook")
  wait(1s)
  expect status(tab).starts_with("“This toss gets across,”")
  go_on_gold(tab)
  expect card_heading(tab) == "Supper is served!"
  expect tab.texts(css(".thanks cite")) == ["Nurse Mali, on her break"]
}

// Plays a second game in step with the page's, to pass up the jumps that would gather too much.
fn serve_with(spices: Int, tab: BrowserTab, order: Order, toss: Toss) {
  tab.resize(480, 320)
  choose(tab, order.title())
  set_aim(tab, toss.reach, toss.height)
  var scene = Scene(order), frames = 0
  scene.aim(toss)
  while scene.game().place is not :on_plate {
    expect frames < 300
    scene.advance(0.1)
    frames += 1
    if scene.crossing.prospect() == :golden
        and scene.game().seasoning.size + scene.game().ringed().size <= spices {
      wait(100ms * replace(edit frames, 0))
      tab.press("space")
      scene.go()
    }
  }

  wait(100ms * frames)
  wait_for_card()
  expect sign_caption(tab).ends_with("· {spices} of 3 spices")
    and card_heading(tab) == "Supper is served!"
}

test "each night order keeps its best supper, and the next street is the next that's waiting" {
  set_time_limit(5m)
  tab = open_game()
  serve_with(3, tab, :night(1), recipe_for(:night(1)).toss)
  serve_with(1, tab, :night(3), Toss { reach: 28, height: 30 })
  serve_with(0, tab, :night(1), Toss { reach: 24, height: 3 })
  tab.reload()
  expect tallies(tab) == [
    "0 of 8 suppers served, with 0 of 24 spices.",
    "2 of 100 night orders served, with 4 of 300 spices.",
  ]
  expect sign_title(tab) == "Bus Stop Lane"
  tab.press("s")
  expect tab.texts(css("#best-bus_stop_lane")) == ["Still hungry"]

  tab.click("Go to Night Order 100")
  for next in ["Night Order 2", "Night Order 4"] {
    serve_as_the_cook_would(tab)
    tab.click("Next street")
    expect sign_title(tab) == next
  }
}

test "a finished evening that the older game saved opens on the night, and loses nothing" {
  set_time_limit(120s)
  tab = open_with_progress(
    `{"spices":{"bus_stop_lane":3,"bakers_hoist":3,"bell_alley":3,"rush_hour":2,"lantern_market":3,"skytrain_road":0,"builders_yard":3,"grand_parade":3}}`
  )
  expect sign_title(tab) == "Night Order 1"
  expect tallies(tab)[0] == "8 of 8 suppers served, with 20 of 24 spices."
  choose(tab, "Bell Alley")
  serve_as_the_cook_would(tab)
  expect card_heading(tab) == "The evening is served!" and not tab.is_visible("Next street")
  expect tab.is_focused("Night orders")
  expect_card_to_fit(tab)
  tab.click("Night orders")
  expect sign_title(tab) == "Night Order 1"
  expect tallies(tab)[0] == "8 of 8 suppers served, with 20 of 24 spices."
}

fn expect_card_to_fit(tab: BrowserTab) {
  for (width, height) in [(320, 480), (480, 320), (600, 320), (740, 360), (600, 480), (600, 640)] {
    tab.resize(width, height)
    card = tab.bounding_box(css(".served"))
    expect card.y >= 0.0 and not tab.overflows_horizontally(css(".served"))
    for box in tab.bounding_boxes(css(".served > *")) {
      expect card.y <= box.y and box.y + box.height <= card.y + card.height
    }
  }
}

test "the last night order leads back to the evening, and the last of all 108 ends the game" {
  set_time_limit(5m)
  tab = open_with_progress(all_served_but([:evening(:rush_hour), :night(60)]))
  choose(tab, "Night Order 60")
  serve_as_the_cook_would(tab)
  expect card_heading(tab) == "Supper is served!"
  tab.click("Next street")
  expect sign_title(tab) == "Rush Hour"
  serve_as_the_cook_would(tab)
  expect card_heading(tab) == "Everyone has had supper!"
  expect tab.texts(css(".served .night-tally"))[0].starts_with("100 of 100 night orders served")
  expect_card_to_fit(tab)
  tab.click("Choose a street")
  expect tab.count(css(".night-orders .fed")) == 100
  tab.reload()
  expect sign_title(tab) == "Bus Stop Lane"
}

test "a night supper that another tab serves meanwhile is kept as well" {
  set_time_limit(120s)
  tab = open_street("Night Order 1")
  tab.store(
    :local,
    "progress",
    `{"spices": {"night_10": 2, "bell_alley": 1}}`,
    is_heard: each(true, false),
  )
  serve_as_the_cook_would(tab)
  tab.reload()
  expect tallies(tab) == [
    "1 of 8 suppers served, with 1 of 24 spices.",
    "2 of 100 night orders served, with 5 of 300 spices.",
  ]
}

// The cook's toss, and a row of pixels across the whole street just after it opens.
fn first_sight(tab: BrowserTab) -> (List<Text>, List<TestColor>) {
  tab.press("c")
  wait(100ms)
  box = tab.bounding_box(canvas())
  (
    aim(tab),
    List.filled_by(60, step => tab.color_at(canvas(), F64(step) * 13.0 + 5.0, box.height - 110.0)),
  )
}

test "order 51 is the same whether it's opened first, after order 100, or after a reload" {
  set_time_limit(5m)
  tab = open_street("Night Order 51")
  first = first_sight(tab)
  choose(tab, "Night Order 100")
  expect first_sight(tab) != first
  choose(tab, "Night Order 51")
  expect first_sight(tab) == first
  tab.reload()
  wait(300ms)
  choose(tab, "Night Order 51")
  expect first_sight(tab) == first
  go_on_gold(tab)
  expect tab.texts(css(".thanks cite")) == ["Ton, whose baby won’t sleep"]
}
