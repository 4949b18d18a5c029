// What the page makes of saved records that are damaged.
import test_tabs { BrowserTab }
import ./helpers { choose, open_with_progress, serve_as_the_cook_would, sign_caption, sign_title }
import ./views/carry_steps {
  box, carry_button, code, load, message, open_panel, tallies_on_leaving,
}

with test_tabs

fn open_with_damage(record: Str) -> BrowserTab {
  open_with_progress(`{"spices":{"bus_stop_lane":3,"night_4":2,"night_5":` + record + `}}`)
}

test "a damaged record leaves only its own street hungry, and the others outlast a save" {
  set_time_limit(120s)
  tab = open_with_damage(each("4", "-1", "1.5", `"two"`, "null"))
  expect sign_title(tab) == "Baker’s Hoist"
  open_panel(tab)
  expect code(tab) == "supper3" + "x".repeat(10) + "2" + "x".repeat(96)
  load(tab, "supperxx1" + "x".repeat(105))
  tab.reload()
  open_panel(tab)
  expect code(tab) == "supper3x1" + "x".repeat(8) + "2" + "x".repeat(96)
  expect tallies_on_leaving(tab) == [
    "2 of 8 suppers served, with 4 of 24 spices.",
    "1 of 100 night orders served, with 2 of 300 spices.",
  ]
}

test "a street whose record was damaged can be served, and is kept like any other" {
  set_time_limit(120s)
  tab = open_with_damage("4")
  choose(tab, "Night Order 5")
  serve_as_the_cook_would(tab)
  spices = sign_caption(tab).replace("5 of 100 · ", "").replace(" of 3 spices", "")
  tab.reload()
  open_panel(tab)
  expect code(tab) == "supper3" + "x".repeat(10) + "2{spices}" + "x".repeat(95)
}

test "a save drops a damaged record, and keeps one whose name this build doesn't know" {
  tab = open_with_progress(`{"spices":{"brunch":2,"night_1":9,"night_2":1}}`)
  open_panel(tab)
  expect code(tab) == "supper" + "x".repeat(9) + "1" + "x".repeat(98)
  load(tab, "supper0" + "x".repeat(107))
  expect message(tab) == "Loaded 1 supper."
  expect tab.stored(:local, "progress") == `{"spices":{"brunch":2,"night_2":1,"bus_stop_lane":0}}`

  // The panel starts afresh each time that it's opened.
  tab.click("Back")
  tab.click(carry_button())
  expect tab.value(box) == "" and message(tab) == ""
}

test "progress that can't be read starts the evening afresh" {
  tab = open_with_progress(each("nonsense", `{"spices": {"bus_stop_lane": 9}}`))
  expect sign_title(tab) == "Bus Stop Lane"
}
