#!/usr/bin/env python3
"""Checks that a double tap which closes a dialog goes no further, even if the page is busy.

Both touches then arrive before either one's click, which never happens in a page test.
"""
import time

from chromium import open_tab

CONTROLS = "[...document.querySelectorAll('main :is(canvas, button, input)')].map(it => it.getBoundingClientRect().toJSON())"
STATE = "[document.querySelectorAll('dialog, [aria-pressed=true]').length, document.querySelector('.aim').innerText, document.querySelector('.go').ariaLabel]"


def tap_twice_while_busy(tab, x, y):
    tab.send("Runtime.evaluate", expression="for (const end = performance.now() + 400; performance.now() < end;);")
    start = time.time()
    for delay, kind in [(0.03, "touchStart"), (0.07, "touchEnd"), (0.16, "touchStart"), (0.2, "touchEnd")]:
        time.sleep(max(start + delay - time.time(), 0))
        fingers = [{"x": x, "y": y}] if kind == "touchStart" else []
        tab.send("Input.dispatchTouchEvent", type=kind, touchPoints=fingers, timestamp=start + delay)


with open_tab() as tab:
    tab.call("Emulation.setTouchEmulationEnabled", enabled=True)

    # In this window, every control shows beside the dialog.
    tab.resize(1900, 320)
    tab.visit()
    before = tab.run(STATE)
    for opener in ["Streets", "How to play"]:
        for box in tab.run(CONTROLS):
            tab.click(f"[aria-label='{opener}']")
            tab.run("new Promise(done => requestAnimationFrame(() => setTimeout(done, 100)))")
            tap_twice_while_busy(tab, box["x"] + box["width"] * 0.9, box["y"] + box["height"] / 2)
            tab.wait_for("!document.querySelector('dialog')")
            time.sleep(0.5)
            if tab.run(STATE) != before:
                raise SystemExit(f"a double tap that closes {opener} works the control at {box}")
