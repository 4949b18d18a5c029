import test_tabs { BrowserTab, css, role, wait }
import ../helpers { aim, open_game, open_with_progress, status }

with test_tabs

const hungry_code = "supper" + "x".repeat(108)

const four_suppers =
  `{"spices": {"bus_stop_lane": 3, "bell_alley": 0, "night_1": 2, "night_100": 1}}`

const four_suppers_code = "supper3x0xxxxx2" + "x".repeat(98) + "1"

fn carry_button() -> Text { role(:button, "Carry my suppers") }
fn code(tab: BrowserTab) -> Text { tab.value(css("#own-code")) }
fn message(tab: BrowserTab) -> Text { tab.texts(css(".carry [role=status]")).join("") }

fn open_panel(tab: BrowserTab) {
  tab.click("Streets")
  tab.click(carry_button())
}

test "a new browser's code is all hungry, and Copy puts just that on the clipboard" {
  tab = open_game()
  open_panel(tab)
  expect code(tab) == hungry_code and message(tab) == "" and tab.copied() is none
  tab.click("Copy")
  expect tab.copied() == hungry_code and message(tab) == "Copied."
}

type RefusingCopier {}

RefusingCopier is Copier {
  fn write(self, _text: Str) -> Copier.write { :refused }
}

test "a browser that won't copy leaves it to be done by hand" with Copier = RefusingCopier {} {
  tab = open_game()
  open_panel(tab)
  tab.click("Copy")
  expect message(tab) == "Select the code and copy it by hand."
  tab.press("tab")
  expect tab.is_focused(css("#own-code"))
}

test "the code has the saved records, and follows a supper that another tab serves" {
  tab = open_with_progress(four_suppers)
  open_panel(tab)
  expect code(tab) == four_suppers_code
  tab.store(:local, "progress", four_suppers.replace(`"bell_alley": 0`, `"bell_alley": 2`))
  tab.click("Copy")
  expect code(tab) == four_suppers_code.replace("3x0", "3x2") and tab.copied() == code(tab)
}

test "a jump waits behind the panel, which closes to the list" {
  tab = open_game()
  tab.press("space")
  open_panel(tab)
  wait(4s)
  if each(true, false) { tab.press("escape") } else { tab.click("Back") }
  expect tab.count(css(".carry")) == 0 and tab.is_focused(carry_button())
  tab.click("Close")
  expect status(tab) == "Wheee!"
}

test "none of the game's keys works in the panel, wherever the focus is" {
  tab = open_game()
  open_panel(tab)
  tab.click(css(each(".carry h2", ".carry footer", "#own-code")))
  for key in ["space", "up", "left", "c", "r", "z", "s", "m", "?"] { tab.press(key) }
  expect code(tab) == hungry_code
  tab.click("Back")
  tab.click("Close")
  expect aim(tab) == ["15", "15"] and tab.is_visible("Toss")
  expect tab.count(css(".tools [aria-pressed=true]")) == 0
}
