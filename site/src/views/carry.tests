import test_tabs { BrowserTab, css, role, wait }
import ./carry_steps { box, carry_button, code, load, message, open_panel, tallies_on_leaving }
import ../helpers {
  aim, card_heading, cross_by_bus, jump_to, open_game, open_with_progress, sign_title, status,
  wait_for_card,
}

with test_tabs

const hungry_code = "supper" + "x".repeat(108)

const four_suppers =
  `{"spices": {"bus_stop_lane": 3, "bell_alley": 0, "night_1": 2, "night_100": 1}}`

const four_suppers_code = "supper3x0xxxxx2" + "x".repeat(98) + "1"

const four_suppers_tallies: List<Text> = [
  "2 of 8 suppers served, with 3 of 24 spices.",
  "2 of 100 night orders served, with 3 of 300 spices.",
]

test "a new browser's code is all hungry, and Copy puts just that on the clipboard" {
  tab = open_game()
  open_panel(tab)
  expect code(tab) == hungry_code and message(tab) == "" and tab.copied() is none
  tab.click("Copy")
  expect tab.copied() == hungry_code and message(tab) == "Copied."
}

type RefusingCopier {}

RefusingCopier is Copier {
  fn write(self, _text: Str) -> Copier.write { :refused }
}

test "a browser that won't copy leaves it to be done by hand" with Copier = RefusingCopier {} {
  tab = open_game()
  open_panel(tab)
  tab.click("Copy")
  expect message(tab) == "Select the code and copy it by hand."
  tab.press("tab")
  expect tab.is_focused(css("#own-code"))
}

test "the code has the saved records, and follows a supper that another tab serves" {
  tab = open_with_progress(four_suppers)
  open_panel(tab)
  expect code(tab) == four_suppers_code
  tab.store(:local, "progress", four_suppers.replace(`"bell_alley": 0`, `"bell_alley": 2`))
  tab.click("Copy")
  expect code(tab) == four_suppers_code.replace("3x0", "3x2") and tab.copied() == code(tab)
}

test "a jump waits behind the panel, which closes to the list" {
  set_time_limit(120s)
  tab = open_game()
  tab.press("space")
  open_panel(tab)
  wait(4s)
  if each(true, false) { tab.press("escape") } else { tab.click("Back") }
  expect tab.count(css(".carry")) == 0 and tab.is_focused(carry_button())
  tab.click("Close")
  expect status(tab) == "Wheee!"
}

test "none of the game's keys works in the panel, wherever the focus is" {
  set_time_limit(120s)
  tab = open_game()
  open_panel(tab)
  tab.click(css(each(".carry h2", ".carry footer", "#own-code", ".carry input")))
  for key in ["space", "up", "left", "c", "r", "z", "s", "m", "?"] { tab.press(key) }
  expect code(tab) == hungry_code
  tab.click("Back")
  tab.click("Close")
  expect aim(tab) == ["15", "15"] and tab.is_visible("Toss")
  expect tab.count(css(".tools [aria-pressed=true]")) == 0
}

test "a code that's loaded in a new browser gives the same list, tallies and code, and they last" {
  laptop = open_with_progress(four_suppers)
  laptop.click("Streets")
  list = laptop.texts(css(".streets > div"))
  laptop.click(carry_button())
  laptop.click("Copy")

  phone = open_game(browser: "phone")
  open_panel(phone)
  expect code(phone) == hungry_code
  load(phone, laptop.copied() else "")
  expect message(phone) == "Loaded 4 suppers." and code(phone) == four_suppers_code
  phone.click("Back")
  expect phone.texts(css(".streets > div")) == list
  phone.click(carry_button())
  expect tallies_on_leaving(phone) == four_suppers_tallies and sign_title(phone) == "Bus Stop Lane"

  phone.reload()
  open_panel(phone)
  expect tallies_on_leaving(phone) == four_suppers_tallies and sign_title(phone) == "Baker’s Hoist"
}

test "Enter loads a code that has picked up capitals, spaces and a line break" {
  tab = open_with_progress(`{"spices": {"bus_stop_lane": 1}}`)
  open_panel(tab)
  var mangled = ""
  for at, character in four_suppers_code.upper_ascii().char_list() {
    mangled.push_char(character)
    if at % 10 == 9 { mangled.add(" ") }
    if at == 56 { mangled.add("\n") }
  }

  tab.paste(box, mangled)
  tab.press_in(box, "enter")
  expect message(tab) == "Loaded 4 suppers." and code(tab) == four_suppers_code
  expect tallies_on_leaving(tab) == four_suppers_tallies
}

test "text that isn't a code is refused, and changes no record" {
  set_time_limit(120s)
  tab = open_with_progress(four_suppers)
  open_panel(tab)
  marks = "3".repeat(107)
  load(tab, each("", "supper{marks}", "supper{marks}33", "supper{marks}4", "{marks}3"))
  expect message(tab) == "That isn’t a supper code." and code(tab) == four_suppers_code
  expect tab.stored(:local, "progress") == four_suppers
}

test "an older code loses and lowers no supper, though all of its own are counted" {
  tab = open_with_progress(four_suppers)
  open_panel(tab)
  load(tab, hungry_code)
  expect message(tab) == "Loaded 0 suppers." and code(tab) == four_suppers_code
  load(tab, "supper12xxxxxx2" + "x".repeat(98) + "0")
  expect message(tab) == "Loaded 4 suppers."
  tab.reload()
  open_panel(tab)
  expect code(tab) == "supper320xxxxx2" + "x".repeat(98) + "1"
}

test "a supper that another tab serves just before a load is kept as well" {
  tab = open_game()
  open_panel(tab)
  tab.store(
    :local,
    "progress",
    `{"spices": {"bakers_hoist": 1, "bell_alley": 2}}`,
    is_heard: each(true, false),
  )
  load(tab, four_suppers_code)
  expect message(tab) == "Loaded 4 suppers."
  expect code(tab) == "supper312xxxxx2" + "x".repeat(98) + "1"
}

test "a browser that won't save still takes a code, and gives it back" {
  tab = open_game()
  tab.set_storage_full(true)
  open_panel(tab)
  load(tab, four_suppers_code)
  load(tab, "supperx1" + "x".repeat(106))
  expect code(tab) == four_suppers_code.replace("3x0", "310")
}

test "loading leaves a rider where they are, and the card then knows that everyone has eaten" {
  set_time_limit(120s)
  tab = open_game()
  tab.click("Ask the cook")
  jump_to(tab, "bus")
  open_panel(tab)
  load(tab, "supper" + "3".repeat(108))
  expect message(tab) == "Loaded 108 suppers."
  expect tallies_on_leaving(tab) == [
    "8 of 8 suppers served, with 24 of 24 spices.",
    "100 of 100 night orders served, with 300 of 300 spices.",
  ]
  expect sign_title(tab) == "Bus Stop Lane" and status(tab).starts_with("A bus stretches")
  expect aim(tab) == ["16", "22"]
  jump_to(tab, "plate!")
  wait_for_card()
  expect card_heading(tab) == "Everyone has had supper!"
}

test "a card that's already showing follows a load, and Space still leads on from it" {
  set_time_limit(120s)
  (served, heading, onward, lands_on) = each(
    (9, "The evening is served!", "Night orders", "Night Order 2"),
    (108, "Everyone has had supper!", "Choose a street", "Tonight’s orders"),
  )
  tab = open_game()
  cross_by_bus(tab)
  tab.press("s")
  tab.click(carry_button())
  load(tab, "supper" + "0".repeat(served) + "x".repeat(108 - served))
  tab.press("escape")
  tab.press("escape")
  expect card_heading(tab) == heading and tab.is_focused(onward)
  tab.press("space")
  expect tab.is_visible(role(:heading, lands_on))
}

fn expect_panel_to_fit(tab: BrowserTab, width: Int, height: Int) {
  panel = tab.bounding_box(css(".carry"))
  expect 0.0 <= panel.x and panel.x + panel.width <= F64(width)
  expect 0.0 <= panel.y and panel.y + panel.height <= F64(height)
  expect not tab.overflows_horizontally(
    css("html, dialog, .carry :is(div, form, footer, textarea)")
  )

  // Nothing has scrolled out of the panel's body.
  body = tab.bounding_box(css(".carry > div"))
  for part in tab.bounding_boxes(css(".carry > div *")) {
    expect body.y <= part.y and part.y + part.height <= body.y + body.height
  }

  controls = tab.bounding_boxes(css(".carry :is(button, input, textarea, p)"))
  for control in controls { expect controls.count(other => other.overlaps(control)) <= 1 }
}

test "on the smallest phone, the whole panel shows, and a code can be typed into it key by key" {
  set_time_limit(120s)
  (width, height) = each((320, 480), (480, 320))
  tab = open_game(width: width, height: height, has_touch: each(true, false))
  tab.tap("Streets")
  (carry, close) = (tab.bounding_box(carry_button()), tab.bounding_box("Close"))
  expect carry.y == close.y and carry.x >= tab.bounding_box(css(".streets footer")).x
  tab.tap(carry_button())
  tab.tap("Copy")
  expect message(tab) == "Copied."
  tab.tap("Load")
  expect_panel_to_fit(tab, width, height)

  tab.type(box, "supper 0" + "x".repeat(107))
  tab.tap("Load")
  expect message(tab) == "Loaded 1 supper."
  expect_panel_to_fit(tab, width, height)
  expect tallies_on_leaving(tab)[0] == "1 of 8 suppers served, with 0 of 24 spices."
  expect tab.is_visible("Toss") and aim(tab) == ["15", "15"]
}

test "suppers can be carried by keys alone" {
  tab = open_game()
  for key in ["s", "end", "tab", "enter", "tab", "space"] { tab.press(key) }
  expect tab.copied() == hungry_code
  for key in ["tab", "tab"] { tab.press(key) }
  expect tab.is_focused(box)
  tab.paste(box, four_suppers_code)
  for key in ["tab", "space"] { tab.press(key) }
  expect message(tab) == "Loaded 4 suppers."
  for key in ["tab", "enter", "tab", "enter"] { tab.press(key) }
  expect tab.count(css("dialog")) == 0 and tab.is_visible("Toss")
}
