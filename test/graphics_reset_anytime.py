#!/usr/bin/env python3
"""Checks that all the scenery comes back from one graphics reset after another, however they fall."""
import time

from chromium import open_tab
from software_gpu import (GPU, expect_pictures, expect_to_survive_a_reset, hold_still, open_still,
                          reset_graphics, start)

# A night order in a tall window has every kind of scenery.
with open_tab(*GPU) as tab:
    start(tab, 320, 700)
    open_still(tab, "night_7")
    pictures = hold_still(tab)

    for pause in [0, 0.1, 0.4]:
        open_still(tab, "bell_alley")
        tab.run("frames_pass(2)")
        reset_graphics(tab, lambda: (time.sleep(pause), open_still(tab, "night_7")))
        expect_pictures(tab, pictures, f"if the street opens {pause} seconds into the reset")

    tab.set_hidden(True)
    reset_graphics(tab)
    tab.set_hidden(False)
    expect_pictures(tab, pictures, "if the tab was hidden")

    # Chromium takes a canvas that's often read off the GPU. Only its scenery is lost then.
    for _ in range(5):
        tab.run("document.querySelector('canvas').getContext('2d').getImageData(0, 0, 1, 1); frames_pass(1)")
    expect_to_survive_a_reset(tab, "if the canvas itself wasn't lost")
