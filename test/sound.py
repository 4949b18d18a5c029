#!/usr/bin/env python3
"""Checks that the built page asks to resume suspended sound when a press finishes.

A page test can't see the page's audio. So this opens the site in Chromium with audio that starts
suspended, as on a phone, and counts the requests.
"""
from chromium import open_tab

PROBE = """
let state = "suspended", requests = 0;
window.AudioContext = class extends AudioContext {
  get state() { return state; }

  // A browser that won't allow sound yet never answers.
  resume() { requests += 1; return new Promise(() => {}); }
};

const pause = () => new Promise(done => setTimeout(done, 50));

// A request only counts if it's made while the press's last event is being handled.
async function asks(selector, Kind, down, up) {
  await pause();
  const send = name => document.querySelector(selector).dispatchEvent(
    new Kind(name, { bubbles: true, pointerId: 1, pointerType: "touch", key: " " }));
  send(down);
  const before = requests;
  send(up);
  return requests > before;
}

const touch = selector => asks(selector, PointerEvent, "pointerdown", "pointerup");

async function check() {
  if (!await touch(".go")) return "a first touch on Toss leaves the sound suspended";
  if (!await touch("canvas")) return "a touch on the street doesn't ask again";
  if (!await touch(".tools button")) return "a touch on another button doesn't ask again";
  if (!await asks(".go", KeyboardEvent, "keydown", "keyup")) return "a key doesn't ask again";
  if (!await asks(".go", TouchEvent, "touchstart", "touchend")) return "a touch's end doesn't ask";
  state = "running";
  return await touch(".go") ? "sound that's running is asked to resume" : "ok";
}
"""

with open_tab() as tab:
    tab.run_before_each_page(PROBE)
    tab.visit()
    verdict = tab.run("check()")

if verdict != "ok":
    raise SystemExit(verdict)
