// What the page tests share: ways to open the game, to read it and to play it.
import test_tabs { BrowserTab, becomes_true, css, open_blank_tab, wait }

// Ten frames a second is the least at which the street keeps its full speed. A touch screen gets
// bigger words and buttons.
pub fn open_game(
  width: Int = 800,
  height: Int = 560,
  browser: Str = "tab",
  has_touch: Bool = false,
) -> BrowserTab {
  tab = open_blank_tab(browser: browser)
  if has_touch { tab.add_touch_screen() }
  tab.resize(width, height)
  tab.set_frame_rate(10)
  tab.visit("/")
  wait(300ms)
  tab
}

pub fn open_street(title: Str) -> BrowserTab {
  tab = open_game()
  choose(tab, title)
  tab
}

pub fn open_with_progress(saved: Str) -> BrowserTab {
  tab = open_game()
  tab.store(:local, "progress", saved)
  tab.reload()
  wait(300ms)
  tab
}

pub fn canvas() -> Text { css(".stage > canvas") }

pub fn sign_title(tab: BrowserTab) -> Text { words_in(tab, ".sign h2") }
pub fn sign_caption(tab: BrowserTab) -> Text { words_in(tab, ".sign p") }
pub fn status(tab: BrowserTab) -> Text { words_in(tab, ".dock [role=status]") }
pub fn forecast(tab: BrowserTab) -> Text { words_in(tab, "#forecast") }
pub fn card_heading(tab: BrowserTab) -> Text { words_in(tab, ".served h2") }
pub fn aim(tab: BrowserTab) -> List<Text> { [tab.value("Reach"), tab.value("Height")] }
pub fn is_gold(tab: BrowserTab) -> Bool { tab.count(css(".go.ready")) == 1 }

fn words_in(tab: BrowserTab, selector: Str) -> Text { tab.texts(css(selector)).join("") }

// Opens the list of streets, reads the evening's tally and the night's, and closes it again.
pub fn tallies(tab: BrowserTab) -> List<Text> {
  tab.press("s")
  lines = listed_tallies(tab)
  tab.press("escape")
  lines
}

// The same, from a list that's open already.
pub fn listed_tallies(tab: BrowserTab) -> List<Text> {
  tab.texts(css(".streets :is(.tally, .night-tally)"))
}

pub fn choose(tab: BrowserTab, title: Str) {
  tab.press("s")
  tab.click("Go to {title}")
}

pub fn set_aim(tab: BrowserTab, reach: Int, height: Int) {
  tab.type("Reach", "{reach}")
  tab.type("Height", "{height}")
}

pub fn wait_for_landing(tab: BrowserTab, landing: Str, limit: Duration = 30s) {
  expect becomes_true(limit, () => forecast(tab) == "lands on the {landing}")
}

// Plays as a person does, by waiting until the preview lands somewhere and then pressing Space.
pub fn jump_to(tab: BrowserTab, landing: Str) {
  wait_for_landing(tab, landing)
  tab.press("space")
  expect becomes_true(3s, () => status(tab) != "Wheee!")
}

// The diner's card comes a moment after the waiter's catch.
pub fn wait_for_card() { wait(1.2s) }

// Plays Bus Stop Lane on to the diner's card.
pub fn cross_by_bus(tab: BrowserTab) {
  for landing in ["bus", "plate!"] { jump_to(tab, landing) }
  wait_for_card()
}

// Takes each gold jump until the status has these words in it. A small window is quicker to paint.
pub fn go_on_gold_until(tab: BrowserTab, words: Str) {
  tab.resize(480, 320)
  while not status(tab).contains(words) {
    expect becomes_true(30s, () => is_gold(tab))
    tab.press("space")
    expect becomes_true(4s, () => status(tab) != "Wheee!")
  }
}

// Plays on to the diner's card.
pub fn go_on_gold(tab: BrowserTab) {
  go_on_gold_until(tab, "The waiter catches you without looking.")
  wait_for_card()
}

pub fn serve_as_the_cook_would(tab: BrowserTab) {
  tab.press("c")
  go_on_gold(tab)
}
