#!/usr/bin/env python3
"""Checks that everything round the street can be read and used when the browser's text is large.

A page test can't set the browser's font size.
"""
import pathlib

from chromium import open_tab

JUDGE = pathlib.Path(__file__).with_name("layout.js").read_text()

WINDOWS = [(1000, 700), (1024, 700), (1200, 700), (800, 390), (480, 320), (320, 480)]
faults = []

with open_tab() as tab:
    tab.visit()
    tab.run(JUDGE)
    tab.click("[aria-label=Streets]")
    tab.click("#go-bell_alley")
    tab.wait_for("document.querySelector('.dock p strong')")
    for size in [20, 24]:
        tab.call("Page.setFontSizes", fontSizes={"standard": size})
        for width, height in WINDOWS:
            tab.resize(width, height)
            faults += [f"{width} by {height} at {size}: {fault}" for fault in tab.run("faults()")]

if faults:
    raise SystemExit("\n".join(faults[:40]) + f"\n{len(faults)} faults in all")
