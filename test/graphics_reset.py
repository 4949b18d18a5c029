#!/usr/bin/env python3
"""Checks that the street and the dish are drawn again within ten frames of a graphics reset.

A page test can't lose a 2D canvas, so this gives Chromium a software GPU and crashes it. The street
stands still behind the help, so its picture has to come back just as it was.
"""
import time

from chromium import open_tab, side_by_side

GPU = ["--enable-gpu", "--use-gl=angle", "--use-angle=swiftshader", "--enable-gpu-rasterization",
       "--ignore-gpu-blocklist", "--enable-unsafe-swiftshader", "--disable-gpu-process-crash-limit"]

PROBE = """
// This canvas is the test's own, and says when the browser has restored its graphics.
window.restorations = 0;
window.witness = new OffscreenCanvas(300, 300).getContext("2d");
witness.canvas.oncontextrestored = () => restorations += 1;

// Reading a canvas itself would take it off the GPU, so this reads a small copy.
window.picture = canvas => {
  const copy = new OffscreenCanvas(48, 24).getContext("2d");
  copy.drawImage(canvas, 0, 0, 48, 24);
  return [...copy.getImageData(0, 0, 48, 24).data];
};
"""

HELP = "[aria-label='How to play']"


def start(tab, width, height):
    tab.resize(width, height)
    tab.visit()
    tab.run(PROBE)


def open_still(tab, street):
    """Opens the street with the help over it before its first tick, so it always looks the same."""
    tab.run(f"click_in_one_frame({['[aria-label=Streets]', f'#go-{street}', HELP]})")


def look(tab):
    return tab.run("[...document.querySelectorAll('canvas')].map(picture)")


def hold_still(tab):
    """Opens the help, and returns each canvas's picture once the camera has come to rest."""
    tab.click(HELP)
    tab.run("frames_pass(5)")
    while True:
        pictures = look(tab)
        tab.run("frames_pass(10)")
        if look(tab) == pictures:
            assert all(any(picture) for picture in pictures), "a canvas is blank"
            return pictures


def reset_graphics(tab, meanwhile=lambda: None):
    count = tab.run("witness.fillRect(0, 0, 9, 9); restorations")
    tab.call("Browser.crashGpuProcess")
    meanwhile()
    tab.wait_for(f"restorations > {count}")


def expect_pictures(tab, pictures, when):
    # A software GPU is too slow to time, so this counts frames.
    for _ in range(5):
        tab.run("frames_pass(2)")
        if look(tab) == pictures:
            return
    raise SystemExit(f"the picture doesn't come back {when}")


def expect_to_survive_a_reset(tab, when):
    pictures = hold_still(tab)
    words = tab.run("document.body.innerText")
    reset_graphics(tab)
    expect_pictures(tab, pictures, when)
    assert tab.run("document.body.innerText") == words, f"the game changes {when}"
    tab.click(".help footer button")


def check_each_place():
    with open_tab(*GPU) as tab:
        start(tab, 480, 320)
        expect_to_survive_a_reset(tab, "in the wok")
        tab.click(".extras button")
        tab.run("play_until('A bus', true)")
        expect_to_survive_a_reset(tab, "on the bus")
        tab.run("play_until('Supper is served', true)")
        expect_to_survive_a_reset(tab, "with the card showing")


def check_awkward_moments():
    with open_tab(*GPU) as tab:
        # A night order in a tall window has every kind of scenery.
        start(tab, 320, 700)
        open_still(tab, "night_7")
        pictures = hold_still(tab)

        for pause in [0, 0.1, 0.4]:
            open_still(tab, "bell_alley")
            tab.run("frames_pass(2)")
            reset_graphics(tab, lambda: (time.sleep(pause), open_still(tab, "night_7")))
            expect_pictures(tab, pictures, f"if the street opens {pause} seconds into the reset")

        tab.set_hidden(True)
        reset_graphics(tab)
        tab.set_hidden(False)
        expect_pictures(tab, pictures, "if the tab was hidden")

        # Chromium takes a canvas that's often read off the GPU. Only its scenery is lost then.
        for _ in range(5):
            tab.run("document.querySelector('canvas').getContext('2d').getImageData(0, 0, 1, 1); frames_pass(1)")
        expect_to_survive_a_reset(tab, "if the canvas itself wasn't lost")


side_by_side(check_each_place, check_awkward_moments)
