"""Shows the built page in Chromium, as on a phone, for what Stet's own tabs can't do."""
import contextlib
import functools
import http.server
import json
import os
import shutil
import subprocess
import tempfile
import threading
import time


class Phone:
    def __init__(self, process, url):
        self.url = url
        self.process, self.unread, self.last_id, self.session = process, b"", 0, {}
        tab = self.call("Target.createTarget", url="about:blank")
        self.session = self.call("Target.attachToTarget", flatten=True, **tab)
        self.call("Emulation.setDeviceMetricsOverride",
                  width=390, height=664, deviceScaleFactor=1, mobile=True)
        self.call("Emulation.setTouchEmulationEnabled", enabled=True, maxTouchPoints=2)

    def send(self, method, **params):
        """Sends a command of the DevTools protocol, without waiting for it."""
        self.last_id += 1
        command = {"id": self.last_id, "method": method, "params": params, **self.session}
        self.process.stdin.write(json.dumps(command).encode() + b"\0")
        self.process.stdin.flush()

    def call(self, method, **params):
        self.send(method, **params)
        while True:
            while b"\0" not in self.unread:
                more = self.process.stdout.read1()
                assert more, "Chromium has gone"
                self.unread += more
            text, self.unread = self.unread.split(b"\0", 1)
            reply = json.loads(text)
            if reply.get("id") == self.last_id:
                assert "error" not in reply, reply
                return reply["result"]

    def evaluate(self, script):
        reply = self.call("Runtime.evaluate", expression=script, returnByValue=True)
        assert "exceptionDetails" not in reply, reply
        return reply["result"].get("value")

    def wait_until(self, script):
        deadline = time.monotonic() + 30
        while not self.evaluate(script):
            assert time.monotonic() < deadline, f"never true: {script}"
            time.sleep(0.05)

    def load(self):
        self.call("Page.navigate", url=self.url)
        self.wait_until("document.querySelector('.tally') != null")

    def press(self, key):
        for kind in ["keyDown", "keyUp"]:
            self.call("Input.dispatchKeyEvent", type=kind, key=key)

    def touch(self, points, seconds=0.05):
        fingers = [{"x": x, "y": y, "id": i} for i, (x, y) in enumerate(points)]
        self.call("Input.dispatchTouchEvent", type="touchStart", touchPoints=fingers)
        time.sleep(seconds)
        self.call("Input.dispatchTouchEvent", type="touchEnd", touchPoints=[])

    def flick(self, x, y, across, down):
        """Each move has its own time, so the speed is the same on a busy machine."""
        start = time.time()
        for i, kind in enumerate(["touchStart"] + ["touchMove"] * 4):
            self.send("Input.dispatchTouchEvent", type=kind, timestamp=start + i * 0.008,
                      touchPoints=[{"x": x + across * i / 4, "y": y + down * i / 4}])
            time.sleep(0.008)
        self.call("Input.dispatchTouchEvent", type="touchEnd", timestamp=start + 0.036, touchPoints=[])


class QuietHandler(http.server.SimpleHTTPRequestHandler):
    def log_message(self, *_):
        pass


@contextlib.contextmanager
def open_page():
    program = os.environ.get("CHROME_PATH") or shutil.which("chromium")
    assert program, "this needs Chromium, on PATH or in CHROME_PATH"
    handler = functools.partial(QuietHandler, directory=os.environ["SITE"])
    server = http.server.ThreadingHTTPServer(("127.0.0.1", 0), handler)
    threading.Thread(target=server.serve_forever, daemon=True).start()
    with tempfile.TemporaryDirectory(ignore_cleanup_errors=True) as profile:
        # Chromium reads commands from descriptor 3, and answers on 4.
        process = subprocess.Popen(
            ["sh", "-c", 'exec "$@" 3<&0 4>&1 >/dev/null 2>&1', "sh", program, "--headless",
             "--no-sandbox", "--disable-background-networking", "--remote-debugging-pipe",
             f"--user-data-dir={profile}"],
            stdin=subprocess.PIPE, stdout=subprocess.PIPE)
        try:
            phone = Phone(process, f"http://127.0.0.1:{server.server_port}/")
            phone.load()
            yield phone
        finally:
            process.terminate()
            process.wait()
