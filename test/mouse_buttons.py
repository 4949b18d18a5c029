#!/usr/bin/env python3
"""Checks that only the mouse's main button tosses. A page test has no middle button."""
from chromium import open_tab

STATE = "[document.querySelector('.go').ariaLabel, ...[...document.querySelectorAll('.aim input')].map(it => it.value)]"


def click(tab, selector, button):
    box = tab.run(f"document.querySelector({selector!r}).getBoundingClientRect().toJSON()")
    for kind in ["mousePressed", "mouseReleased"]:
        tab.call("Input.dispatchMouseEvent", type=kind, button=button, clickCount=1,
                 x=box["x"] + box["width"] / 2, y=box["y"] + box["height"] / 2)


with open_tab() as tab:
    tab.resize(800, 560)
    for selector in [".stage > canvas", ".go"]:
        tab.visit()
        for button, label in [("right", "Toss"), ("middle", "Toss"), ("left", "Jump")]:
            click(tab, selector, button)
            if tab.run(STATE) != [label, "15", "15"]:
                raise SystemExit(f"the {button} button on {selector} leaves {tab.run(STATE)}")
