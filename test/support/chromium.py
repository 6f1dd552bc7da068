"""Serves the built site on the loopback address, and drives Chromium over its debugging pipe."""
import contextlib
import functools
import http.server
import json
import os
import pathlib
import shutil
import signal
import subprocess
import sys
import tempfile
import threading
import time

SUPPORT = pathlib.Path(__file__).parent

FLAGS = [
    "--headless",
    "--no-sandbox",
    "--no-first-run",
    "--disable-background-networking",
    "--disable-component-update",
    "--remote-debugging-pipe",
    # As for a visitor, there's no sound until the page has been pressed.
    "--autoplay-policy=document-user-activation-required",
]


class Handler(http.server.SimpleHTTPRequestHandler):
    def translate_path(self, path):
        return str(SUPPORT / "recorder.js") if path == "/recorder.js" else super().translate_path(path)

    def log_message(self, *_):
        pass


class Browser:
    def __init__(self, process, address):
        self.process, self.address = process, address
        self.last_id, self.unread = 0, b""

    def call(self, method, session=None, **params):
        self.last_id += 1
        request = {"id": self.last_id, "method": method, "params": params}
        if session:
            request["sessionId"] = session
        self.process.stdin.write(json.dumps(request).encode() + b"\0")

        while (reply := self.next_message()).get("id") != self.last_id:
            assert reply.get("method") != "Runtime.exceptionThrown", reply
        assert "error" not in reply, reply
        return reply["result"]

    def next_message(self):
        while b"\0" not in self.unread:
            more = self.process.stdout.read(1 << 20)
            assert more, "Chromium has stopped"
            self.unread += more
        message, self.unread = self.unread.split(b"\0", 1)
        return json.loads(message)

    @contextlib.contextmanager
    def first_visit(self):
        """Opens the page with nothing saved and nothing pressed."""
        context = self.call("Target.createBrowserContext")
        target = self.call("Target.createTarget", url="about:blank", **context)
        session = self.call("Target.attachToTarget", flatten=True, **target)["sessionId"]
        tab = Tab(functools.partial(self.call, session=session))
        tab.call("Page.enable")
        tab.call("Runtime.enable")
        tab.call("Emulation.setDeviceMetricsOverride", width=1400, height=1000, deviceScaleFactor=1, mobile=False)
        tab.call("Page.addScriptToEvaluateOnNewDocument", source=(SUPPORT / "attach_recorder.js").read_text())
        tab.call("Page.navigate", url=self.address)
        tab.wait_for("document.querySelector('#board') != null", "the page didn't load")
        yield tab
        self.call("Target.disposeBrowserContext", **context)


class Tab:
    def __init__(self, call):
        self.call = call

    def evaluate(self, expression):
        reply = self.call("Runtime.evaluate", expression=expression, returnByValue=True)
        assert "exceptionDetails" not in reply, reply
        return reply["result"].get("value")

    def wait_for(self, condition, complaint):
        deadline = time.monotonic() + 30
        while not self.evaluate(condition):
            assert time.monotonic() < deadline, complaint
            time.sleep(0.02)

    def place_in(self, selector, across=0.5, down=0.5):
        box = self.evaluate(f"document.querySelector({json.dumps(selector)}).getBoundingClientRect().toJSON()")
        return {"x": box["x"] + box["width"] * across, "y": box["y"] + box["height"] * down}

    def drag(self, start, end):
        for kind, place in [("mousePressed", start), ("mouseMoved", end), ("mouseReleased", end)]:
            self.call("Input.dispatchMouseEvent", type=kind, button="left", clickCount=1, **place)

    def click(self, selector):
        place = self.place_in(selector)
        self.drag(place, place)

    def press(self, key):
        for kind in ["keyDown", "keyUp"]:
            self.call("Input.dispatchKeyEvent", type=kind, key=key)


@contextlib.contextmanager
def browser_on(site):
    names = [os.environ.get("CHROME"), os.environ.get("CHROME_PATH"), "chromium", "chromium-browser", "google-chrome"]
    program = next((name for name in names if name and shutil.which(name)), None)
    assert program, "Chromium wasn't found, so set CHROME_PATH"

    server = http.server.ThreadingHTTPServer(("127.0.0.1", 0), functools.partial(Handler, directory=site))
    threading.Thread(target=server.serve_forever, daemon=True).start()
    with tempfile.TemporaryDirectory(ignore_cleanup_errors=True) as profile:
        # Chromium reads its commands from descriptor 3, and replies on 4.
        command = ["sh", "-c", 'exec "$@" 3<&0 4>&1 >/dev/null 2>&1', "sh", program, f"--user-data-dir={profile}"]
        process = subprocess.Popen(command + FLAGS, stdin=subprocess.PIPE, stdout=subprocess.PIPE, bufsize=0)
        try:
            yield Browser(process, f"http://127.0.0.1:{server.server_port}/")
        finally:
            process.terminate()
            process.wait()


def run_tests(tests):
    """Calls each test with a browser on the built site, and stops at the first that fails."""
    signal.signal(signal.SIGALRM, lambda *_: sys.exit("Chromium has hung"))
    signal.alarm(240)
    with browser_on(os.environ["SITE"]) as browser:
        for test in tests:
            test(browser)
            print("passed:", test.__name__.replace("_", " "))
