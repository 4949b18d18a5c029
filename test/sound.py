#!/usr/bin/env python3
"""Checks that the built page asks to resume suspended sound when a press finishes.

A page test can't see the page's audio. So this opens the site in Chromium with audio that starts
suspended, as on a phone, and counts the requests.
"""
import http.server
import os
import pathlib
import queue
import signal
import subprocess
import tempfile
import threading

SITE = pathlib.Path(os.environ["SITE"])

PROBE = """
let state = "suspended", requests = 0;
window.AudioContext = class extends AudioContext {
  get state() { return state; }

  // A browser that won't allow sound yet never answers.
  resume() { requests += 1; return new Promise(() => {}); }
};

const pause = () => new Promise(done => setTimeout(done, 50));

// A request only counts if it's made while the press's last event is being handled.
async function asks(selector, Kind, down, up) {
  await pause();
  const send = name => document.querySelector(selector).dispatchEvent(
    new Kind(name, { bubbles: true, pointerId: 1, pointerType: "touch", key: " " }));
  send(down);
  const before = requests;
  send(up);
  return requests > before;
}

const touch = selector => asks(selector, PointerEvent, "pointerdown", "pointerup");

async function check() {
  while (!document.querySelector(".go")) await pause();
  if (!await touch(".go")) return "a first touch on Toss leaves the sound suspended";
  if (!await touch("canvas")) return "a touch on the street doesn't ask again";
  if (!await touch(".tools button")) return "a touch on another button doesn't ask again";
  if (!await asks(".go", KeyboardEvent, "keydown", "keyup")) return "a key doesn't ask again";
  if (!await asks(".go", TouchEvent, "touchstart", "touchend")) return "a touch's end doesn't ask";
  state = "running";
  return await touch(".go") ? "sound that's running is asked to resume" : "ok";
}

check().catch(String).then(body => fetch("/", { method: "POST", body }));
"""

PAGE = (SITE / "index.html").read_text().replace("</head>", '<script src="/probe.js"></script></head>')
ADDED = {"/": ("text/html", PAGE), "/probe.js": ("text/javascript", PROBE)}
verdicts = queue.Queue()


class Handler(http.server.SimpleHTTPRequestHandler):
    def __init__(self, *args):
        super().__init__(*args, directory=SITE)

    def do_GET(self):
        if self.path not in ADDED:
            return super().do_GET()
        kind, text = ADDED[self.path]
        self.send_response(200)
        self.send_header("Content-Type", kind)
        self.end_headers()
        self.wfile.write(text.encode())

    def do_POST(self):
        verdicts.put(self.rfile.read(int(self.headers["Content-Length"])).decode())

    def log_message(self, *_):
        pass


server = http.server.ThreadingHTTPServer(("127.0.0.1", 0), Handler)
threading.Thread(target=server.serve_forever, daemon=True).start()
with tempfile.TemporaryDirectory(ignore_cleanup_errors=True) as profile:
    command = [os.environ.get("CHROME_PATH", "chromium"), "--headless", f"--user-data-dir={profile}"]

    # Root can't have Chromium's own sandbox. Everyone else keeps it.
    if os.geteuid() == 0:
        command.append("--no-sandbox")
    command.append(f"http://127.0.0.1:{server.server_port}/")
    with subprocess.Popen(command, stderr=subprocess.DEVNULL, start_new_session=True) as browser:
        try:
            verdict = verdicts.get(timeout=50)
        finally:
            os.killpg(browser.pid, signal.SIGKILL)

if verdict != "ok":
    raise SystemExit(verdict)
