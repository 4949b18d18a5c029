#!/usr/bin/env python3
"""Checks that the street and the dish are drawn again after Chromium's GPU process restarts."""
from chromium import open_tab
from software_gpu import GPU, expect_to_survive_a_reset, start

with open_tab(*GPU) as tab:
    start(tab, 480, 320)
    expect_to_survive_a_reset(tab, "in the wok")
    tab.click(".extras button")
    tab.run("go_until('A bus')")
    expect_to_survive_a_reset(tab, "on the bus")
    tab.run("go_until('The waiter')")
    tab.wait_for("document.querySelector('.served')")
    expect_to_survive_a_reset(tab, "with the card showing")
