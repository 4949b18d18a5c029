// Steps that the page tests share.
import test_tabs { BrowserTab, becomes_true, css, open_blank_tab, role, wait }

pub fn canvas() -> Text { css(".stage > canvas") }

// Ten frames a second is the least at which the street keeps its full speed.
pub fn open_game(width: Int = 800, height: Int = 560, browser: Str = "tab") -> BrowserTab {
  tab = open_blank_tab(browser: browser)
  tab.resize(width, height)
  tab.set_frame_rate(10)
  tab.visit("/")
  wait(300ms)
  tab
}

pub fn open_street(title: Str) -> BrowserTab {
  tab = open_game()
  tab.press("s")
  tab.click("Go to {title}")
  tab
}

pub fn open_with_progress(saved: Str) -> BrowserTab {
  tab = open_game()
  tab.store(:local, "progress", saved)
  tab.reload()
  wait(300ms)
  tab
}

pub fn status(tab: BrowserTab) -> Text { tab.texts(css(".dock [role=status]")).join("") }
pub fn forecast(tab: BrowserTab) -> Text { tab.texts(css("#forecast")).join("") }
pub fn aim(tab: BrowserTab) -> List<Text> { [tab.value("Reach"), tab.value("Height")] }

// Plays as a person does, by waiting until the preview lands somewhere and then pressing Space.
pub fn jump_to(tab: BrowserTab, landing: Str) {
  expect becomes_true(30s, () => forecast(tab) == "lands on the {landing}")
  tab.press("space")
  expect becomes_true(3s, () => status(tab) != "Wheee!")
}

// Plays on to the diner's card. A small window is quicker to paint.
pub fn go_on_gold(tab: BrowserTab) {
  tab.resize(480, 320)
  while status(tab) != "The waiter catches you without looking." {
    expect becomes_true(30s, () => tab.count(css(".go.ready")) == 1)
    tab.press("space")
    expect becomes_true(4s, () => status(tab) != "Wheee!")
  }

  wait(1.2s)
}
