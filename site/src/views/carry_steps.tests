// Steps in the panel for carrying suppers, whose code also shows a test every record at once.
import test_tabs { BrowserTab, css, role }
import ../helpers { listed_tallies }

pub const box = "Code from another browser"

pub fn carry_button() -> Text { role(:button, "Carry my suppers") }
pub fn code(tab: BrowserTab) -> Text { tab.value(css("#own-code")) }
pub fn message(tab: BrowserTab) -> Text { tab.texts(css(".carry [role=status]")).join("") }

pub fn open_panel(tab: BrowserTab) {
  tab.click("Streets")
  tab.click(carry_button())
}

pub fn load(tab: BrowserTab, text: Str) {
  tab.type(box, "")
  tab.paste(box, text)
  tab.click("Load")
}

// Goes from the panel to the list, and then back to the street.
pub fn tallies_on_leaving(tab: BrowserTab) -> List<Text> {
  tab.click("Back")
  lines = listed_tallies(tab)
  tab.click("Close")
  lines
}
