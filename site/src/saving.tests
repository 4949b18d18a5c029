// Saved records, as the page reads and writes them.
import test_tabs { wait }
import ./helpers {
  cross_by_bus, jump_to, open_game, open_with_progress, set_aim, sign_title, tallies,
  wait_for_landing,
}

with test_tabs

test "the page opens at the first street that's waiting, even if a later one has been served" {
  tab = open_with_progress(`{"spices": {"bus_stop_lane": 0, "bell_alley": 3}}`)
  expect sign_title(tab) == "Baker’s Hoist"
}

test "a supper that another tab serves during a jump is kept as well" {
  tab = open_game()
  set_aim(tab, 20, 3)
  jump_to(tab, "bus")
  wait_for_landing(tab, "plate!")
  tab.press("space")
  tab.store(:local, "progress", `{"spices": {"bell_alley": 2}}`, is_heard: each(true, false))
  wait(3s)
  tab.reload()
  expect tallies(tab)[0] == "2 of 8 suppers served, with 2 of 24 spices."
}

test "the game goes on when the browser won't save" {
  tab = open_game()
  tab.set_storage_full(true)
  cross_by_bus(tab)
  tab.click("Next street")
  jump_to(tab, "tuk-tuk")
}
