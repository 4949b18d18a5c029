"""Opens the built site in Chromium and drives it through DevTools, for what a page test can't do."""
import concurrent.futures
import contextlib
import functools
import http.server
import json
import os
import pathlib
import signal
import subprocess
import tempfile
import threading
import time

HERE = pathlib.Path(__file__).resolve().parent


class QuietHandler(http.server.SimpleHTTPRequestHandler):
    def log_message(self, *_):
        pass


class Tab:
    def __init__(self, browser, address):
        self.browser, self.address, self.calls, self.session = browser, address, 0, None
        self.unread = b""
        self.target = self.call("Target.createTarget", url="about:blank")["targetId"]
        self.session = self.call("Target.attachToTarget", targetId=self.target, flatten=True)["sessionId"]
        self.call("Page.enable")
        self.run_before_each_page((HERE / "player.js").read_text())

    def send(self, method, **params):
        self.calls += 1
        request = {"id": self.calls, "method": method, "params": params}
        if self.session and not method.startswith("Browser."):
            request["sessionId"] = self.session
        self.browser.stdin.write(json.dumps(request).encode() + b"\0")
        self.browser.stdin.flush()

    def call(self, method, **params):
        self.send(method, **params)
        while True:
            while b"\0" not in self.unread:
                self.unread += self.browser.stdout.read1() or exit("Chromium has gone")
            line, self.unread = self.unread.split(b"\0", 1)
            reply = json.loads(line)
            if reply.get("id") == self.calls:
                assert "result" in reply, reply
                return reply["result"]

    def run(self, script):
        reply = self.call("Runtime.evaluate", expression=script, awaitPromise=True, returnByValue=True)
        assert "exceptionDetails" not in reply, reply
        return reply["result"].get("value")

    def run_before_each_page(self, script):
        self.call("Page.addScriptToEvaluateOnNewDocument", source=script)

    def wait_for(self, condition):
        deadline = time.monotonic() + 90
        while not self.run(f"Boolean({condition})"):
            assert time.monotonic() < deadline, f"it never became true that {condition}"
            time.sleep(0.02)

    def resize(self, width, height):
        self.call("Emulation.setDeviceMetricsOverride",
                  width=width, height=height, deviceScaleFactor=1, mobile=False)

    def set_hidden(self, is_hidden):
        window = self.call("Browser.getWindowForTarget", targetId=self.target)["windowId"]
        self.call("Browser.setWindowBounds", windowId=window,
                  bounds={"windowState": "minimized" if is_hidden else "normal"})
        self.wait_for(f"document.hidden == {int(is_hidden)}")

    def visit(self):
        self.run("window.isOld = true")
        self.call("Page.navigate", url=self.address)
        self.wait_for("!window.isOld && document.querySelector('.go')")

    def click(self, selector):
        self.run(f"document.querySelector({selector!r}).click()")


@contextlib.contextmanager
def open_tab(*flags):
    handler = functools.partial(QuietHandler, directory=os.environ["SITE"])
    server = http.server.ThreadingHTTPServer(("127.0.0.1", 0), handler)
    threading.Thread(target=server.serve_forever, daemon=True).start()
    with tempfile.TemporaryDirectory(ignore_cleanup_errors=True) as profile:
        command = [os.environ.get("CHROME_PATH", "chromium"), "--headless", "--remote-debugging-pipe",
                   f"--user-data-dir={profile}", *flags]

        # Root can't have Chromium's own sandbox. Everyone else keeps it.
        if os.geteuid() == 0:
            command.append("--no-sandbox")

        # DevTools reads descriptor 3 and writes 4.
        piped = ["sh", "-c", 'exec "$@" 3<&0 4>&1 </dev/null >/dev/null 2>&1', "sh", *command]
        with subprocess.Popen(piped, stdin=subprocess.PIPE, stdout=subprocess.PIPE,
                              start_new_session=True) as browser:
            try:
                yield Tab(browser, f"http://127.0.0.1:{server.server_port}/")
            finally:
                os.killpg(browser.pid, signal.SIGKILL)


def side_by_side(*checks):
    """Runs checks that each open their own tab, and raises the first one's failure."""
    with concurrent.futures.ThreadPoolExecutor() as pool:
        list(pool.map(lambda check: check(), checks))
