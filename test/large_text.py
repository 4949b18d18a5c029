#!/usr/bin/env python3
"""Checks that everything round the street can be read and used, at font sizes from 16 to 24.

A page test can't set the browser's font size.
"""
import json
import random
import re

from chromium import HERE, open_tab, side_by_side

JUDGE = (HERE / "layout.js").read_text()

EVENING = "bus_stop_lane bakers_hoist bell_alley rush_hour lantern_market skytrain_road builders_yard grand_parade"
ALL_SERVED = {key: 3 for key in EVENING.split() + [f"night_{number}" for number in range(1, 101)]}

# Larger text has least room in these: the first three are just wide enough for a dock of one row at
# font size 16, and the rest are phones.
TIGHT = [(1000, 700), (1024, 700), (1200, 700), (800, 390), (480, 320), (320, 480)]

# The page tests use these too.
SIZES = json.loads((HERE / "windows.json").read_text())

draw = random.Random(1)
WINDOWS = [(width, height) for width in SIZES["widths"] for height in SIZES["heights"]]
WINDOWS += TIGHT + [(draw.randint(320, 1600), draw.randint(320, 1000)) for _ in range(30)]
WINDOWS = [window for window in WINDOWS if max(window) >= 480]
ROOMY = (1920, 1080)

# The street's height with a mouse, at font sizes 16 and 24, in a window for each shape of the dock.
STREET_HEIGHTS = {
    (320, 480): (250, 250),
    (390, 800): (570, 551),
    (480, 320): (208, 208),
    (800, 390): (313, 303),
    (900, 700): (559, 496),
    (1024, 700): (603, 485),
    (1280, 720): (623, 499),
}

faults = []


def judge(tab, size):
    tab.call("Page.setFontSizes", fontSizes={"standard": size})
    return tab.run("[faults(), textSizes()]")


def check_every_window(tab, scene, windows=WINDOWS):
    has_touch = tab.run("matchMedia('(pointer: coarse)').matches")
    for index, window in enumerate(windows + [ROOMY]):
        tab.resize(*window)
        for size in [16, 20 if window in TIGHT else 17 + index % 7, 24]:
            found, sizes = judge(tab, size)
            if size == 16:
                usual = sizes
            least = size / 16 if window == ROOMY else 1
            found += [f"{words} is too small" for words in sizes if sizes[words] < least * usual[words] - 0.01]
            faults.extend(f"{scene}, {window}, font {size}, touch {has_touch}: {fault}" for fault in found)

    # A small window is quicker to paint.
    tab.resize(480, 320)


def choose(tab, street):
    tab.click("[aria-label=Streets]")
    tab.click(f"#go-{street}")


def check_every_scene(tab):
    choose(tab, "bell_alley")
    tab.run("play_until('no sure way across')")
    check_every_window(tab, "the warning and the longest hint")

    choose(tab, "grand_parade")
    tab.click(".extras button")
    tab.run("play_until('A rising hoist', true).then(() => play_until('lands on the skytrain'))")
    check_every_window(tab, "the button's longest words")
    tab.run("play_until('lands on the tuk-tuk')")
    tab.click(".go")
    tab.run("play_until('your toss is good')")
    check_every_window(tab, "the longest advice")

    choose(tab, "night_100")
    tab.run("play_until('no sure way across')")
    check_every_window(tab, "the longest sign")

    # The nurse has the longest thanks.
    choose(tab, "night_1")
    tab.click(".extras button")
    tab.run("play_until('Everyone has had supper', true)")
    tab.run("document.getAnimations().forEach(animation => animation.finish())")
    check_every_window(tab, "the tallest card")

    tab.click("[aria-label=Streets]")
    check_every_window(tab, "the list", TIGHT)
    tab.click(".streets footer button")
    check_every_window(tab, "the panel for carrying suppers", TIGHT)
    tab.click(".carry footer button")
    tab.click("[aria-label='How to play']")
    check_every_window(tab, "the help", TIGHT)


def check_device(has_touch):
    with open_tab() as tab:
        tab.call("Emulation.setTouchEmulationEnabled", enabled=has_touch)

        # The street stands still unless it's played, so its longest words stay while they're measured.
        tab.run_before_each_page("take_over_frames()")
        tab.run_before_each_page(f"localStorage.progress = {json.dumps({'spices': ALL_SERVED})!r}")
        tab.resize(480, 320)
        tab.visit()
        tab.run(JUDGE)

        # This only measures, and a page that can't be seen is quicker to paint.
        tab.run("document.documentElement.style.opacity = 0")
        check_every_scene(tab)
        assert tab.run("matchMedia('(pointer: coarse)').matches") == has_touch


def check_windows_cover_the_styles():
    """windows.json has to have each side of every size in a media query, at font sizes 16 and 24."""
    styles = (HERE.parent / "site/style.css").read_text()
    conditions = re.findall(r"\([^()]*\)", " ".join(re.findall(r"@media[^{]*", styles)))
    edges = {("widths" if "width" in condition else "heights", round(float(number) * pixels))
             for condition in conditions
             for number, unit in re.findall(r"([\d.]+)(px|r?em)", condition)
             for pixels in ([1] if unit == "px" else [16, 24])}
    assert ("widths", 600) in edges, "the media queries weren't found"
    for side, edge in sorted(edges):
        if not {edge - 1, edge} <= set(SIZES[side]):
            faults.append(f"the {side} in windows.json need {edge - 1} and {edge}")


def check_street_heights():
    with open_tab() as tab:
        tab.visit()
        for window, heights in STREET_HEIGHTS.items():
            tab.resize(*window)
            for size, wanted in zip([16, 24], heights):
                tab.call("Page.setFontSizes", fontSizes={"standard": size})
                height = tab.run("document.querySelector('.stage > canvas').clientHeight")
                if height != wanted:
                    faults.append(f"{window}, font {size}: the street is {height} tall, and not {wanted}")


check_windows_cover_the_styles()
side_by_side(check_street_heights, lambda: check_device(False), lambda: check_device(True))

if faults:
    raise SystemExit("\n".join(faults[:40]) + f"\n{len(faults)} faults in all")
