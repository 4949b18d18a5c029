import test_tabs { BrowserTab, css, wait }
import ../helpers {
  canvas, go_on_gold_until, is_gold, jump_to, open_game, open_street, set_aim, status,
  wait_for_landing,
}
import ../windows { every_window }

with test_tabs

const hopeless = "This toss has no sure way across."

const good_toss = "There's no sure way on from here, but your toss is good. Go back to the wok, and follow the gold dots."

const bad_toss =
  "This toss has no sure way on from here. Go back to the wok, and aim again or ask the cook."

const bell_hint =
  "Ride under the lanterns, and come at the plate backward. A short, tall toss folds best."

fn is_gold_for(tab: BrowserTab, landing: Str) -> Bool {
  wait_for_landing(tab, landing)
  is_gold(tab)
}

test "the wok warns of Bell Alley's first toss above the hint, until you ask the cook" {
  tab = open_street("Bell Alley")
  expect status(tab) == bell_hint
  wait(1s)
  expect status(tab) == "{hopeless} {bell_hint}"
  expect not is_gold_for(tab, "tuk-tuk")
  jump_to(tab, "tuk-tuk")
  expect status(tab) == bad_toss

  tab.click("Back to the wok")
  wait(1.5s)
  expect status(tab) == "{hopeless} {bell_hint}"
  tab.click("Ask the cook")
  expect status(tab).starts_with("“This toss gets across,”")
  wait(1s)
  expect is_gold_for(tab, "tuk-tuk") and status(tab).starts_with("“This toss gets across,”")
}

test "the wok warns of a toss that needs a fluke or lands nowhere, and never of an earlier aim" {
  tab = open_game()
  for (reach, height, is_warned) in [(10, 16, true), (1, 1, true), (15, 15, false)] {
    set_aim(tab, reach, height)
    expect status(tab).starts_with("Drag to aim")
    wait(1s)
    expect status(tab).starts_with(hopeless) == is_warned
  }
}

test "on Grand Parade's tuk-tuk, which is a dead end, the cook's toss is called good" {
  set_time_limit(5m)
  tab = open_street("Grand Parade")
  tab.click("Ask the cook")
  wait(1s)
  expect is_gold_for(tab, "bus") and status(tab).starts_with("“This toss gets across,”")
  for landing in ["bus", "hoist"] { jump_to(tab, landing) }
  expect not is_gold_for(tab, "tuk-tuk")
  jump_to(tab, "tuk-tuk")
  expect status(tab) == good_toss
  expect_words_to_fit(tab)
}

test "the cook vouches for their own toss unasked, and not for the next one up" {
  tab = open_game()
  tab.press("right")
  for _ in 0..7 { tab.press("up") }
  expect status(tab)
    == "“This toss gets across,” says the cook, “and with every spice, if you time it well.”"
  tab.press("up")
  expect status(tab)
    == "Drag to aim, and toss when the dots turn gold. That toss is the only jump you get."
}

test "the hoist, the skytrain and a pot lid each have their own advice" {
  set_time_limit(120s)
  tab = open_street("Grand Parade")
  tab.click("Ask the cook")
  for (carrier, advice) in [
    ("hoist", "A rising hoist makes your jump soar, and a sinking one flattens it."),
    ("skytrain", "The skytrain flings you furthest of all. Go before it brakes."),
    ("pot lid", "This pot lid stands still, so your jump is just the toss."),
  ] {
    go_on_gold_until(tab, carrier)
    expect status(tab) == advice
  }
}

const folds = "An oncoming bicycle folds your jump backward. Once it turns, it helps you on."
const cuts = "An oncoming bicycle cuts your long jump short. Once it turns, it helps you on."

test "a bicycle is said to fold a toss backward up to reach 21, and to cut a longer one short" {
  set_time_limit(120s)
  (title, reach, height, advice) = each(
    ("Bell Alley", 10, 22, folds),
    ("Night Order 38", 21, 21, folds),
    ("Night Order 38", 22, 21, cuts),
    ("Night Order 9", 23, 12, cuts),
  )
  tab = open_street(title)
  set_aim(tab, reach, height)
  go_on_gold_until(tab, "bicycle")
  expect status(tab) == advice
}

fn expect_words_to_fit(tab: BrowserTab) {
  for (width, height) in every_window() {
    tab.resize(width, height)
    others = tab.bounding_boxes(css(".dock :is(label, button)")) + [tab.bounding_box(canvas())]
    for box in tab.bounding_boxes(css(".dock p > *")) {
      expect 0.0 <= box.x and box.x + box.width <= F64(width)
      expect box.y + box.height <= F64(height)
      expect not others.any(other => other.overlaps(box))
    }
  }
}

test "the warning and the longest hint fit together in any window" {
  set_time_limit(5m)
  tab = open_street("Bell Alley")
  set_aim(tab, 1, 1)
  wait(1s)
  expect status(tab).starts_with(hopeless)
  expect_words_to_fit(tab)
}

test "the button's longest words fit inside it, even on the smallest phone" {
  set_time_limit(120s)
  tab = open_street("Grand Parade")
  tab.click("Ask the cook")
  for landing in ["bus", "hoist"] { jump_to(tab, landing) }
  wait_for_landing(tab, "skytrain")
  for (width, height) in [(320, 480), (360, 640), (480, 320), (600, 480)] {
    tab.resize(width, height)
    expect tab.bounding_box(css("#forecast")).width <= tab.bounding_box(css(".go")).width - 4.0
  }
}
