"""Drives the built site in Chromium, for what a page test can't set up: the back/forward cache, a
keyboard's layout, a zoom that lasts, forced colors, and sound."""
import contextlib
import fcntl
import functools
import http.server
import json
import os
import shutil
import signal
import subprocess
import tempfile
import threading
import time

# The game only gets a frame when a test gives it one, so a slow machine changes nothing.
FRAMES = """{
  let waiting = [], now = 0;
  window.real_frame = requestAnimationFrame.bind(window);
  window.requestAnimationFrame = callback => waiting.push(callback);
  window.play = async seconds => {
    for (let frame = 0; frame < seconds * 10; frame++) {
      now += 100;
      for (const callback of waiting.splice(0)) callback(now);
      for (let i = 0; i < 50; i++) await null;
    }
  };
}"""

# The rivals fly the same way on every run.
LUCK = """{
  let seed = 1;
  Math.random = () => (seed = seed * 48271 % 2147483647) / 2147483647;
  crypto.getRandomValues = numbers => {
    const bytes = new Uint8Array(numbers.buffer, numbers.byteOffset, numbers.byteLength);
    bytes.forEach((_, i) => bytes[i] = Math.random() * 256);
    return numbers;
  };
}"""


class Site(http.server.SimpleHTTPRequestHandler):
    """Serves the game, and any address with "elsewhere" in it as another page."""

    def do_GET(self):
        if "elsewhere" not in self.path:
            return super().do_GET()
        self.send_response(200)
        self.send_header("Content-Type", "text/html")
        self.end_headers()
        self.wfile.write(b"<h1>Elsewhere</h1>")

    def log_message(self, *_):
        pass


class Refused(Exception):
    """Chromium wouldn't run a command, as happens between two pages."""


class Browser:
    def __init__(self, profile, address):
        names = [os.environ.get("CHROME_PATH"), os.environ.get("CHROME"), "chromium", "google-chrome"]
        program = next(filter(None, map(shutil.which, filter(None, names))))
        (its_input, commands), (replies, its_output) = os.pipe(), os.pipe()

        def connect():
            ends = [fcntl.fcntl(end, fcntl.F_DUPFD, 10) for end in (its_input, its_output)]
            os.dup2(ends[0], 3)
            os.dup2(ends[1], 4)

        self.process = subprocess.Popen(
            [program, "--headless", "--no-sandbox", "--disable-gpu", "--mute-audio",
             "--remote-debugging-pipe", f"--user-data-dir={profile}"],
            preexec_fn=connect, close_fds=False, start_new_session=True,
            stdout=subprocess.DEVNULL, stderr=subprocess.DEVNULL)
        os.close(its_input)
        os.close(its_output)
        self.commands, self.replies, self.unread = commands, replies, b""
        self.address, self.sent, self.errors = address, 0, []

    def send(self, method, session=None, **params):
        self.sent += 1
        command = {"id": self.sent, "method": method, "params": params}
        if session:
            command["sessionId"] = session
        os.write(self.commands, json.dumps(command).encode() + b"\0")
        while True:
            while b"\0" not in self.unread:
                more = os.read(self.replies, 1 << 20)
                assert more, "Chromium has stopped"
                self.unread += more
            text, self.unread = self.unread.split(b"\0", 1)
            reply = json.loads(text)
            news = reply.get("params", {})
            if "exceptionDetails" in news or news.get("type") == "error":
                self.errors.append(news)
            if reply.get("id") == self.sent:
                if "error" in reply:
                    raise Refused(method, reply["error"])
                return reply["result"]


class Tab:
    """A blank tab, with storage of its own."""

    def __init__(self, browser, width=320, height=480, is_phone=False):
        self.browser = browser
        self.context = browser.send("Target.createBrowserContext")
        target = browser.send("Target.createTarget", url="about:blank", **self.context)
        self.session = browser.send("Target.attachToTarget", flatten=True, **target)["sessionId"]
        self.send("Page.enable")
        self.send("Runtime.enable")
        self.send("Emulation.setDeviceMetricsOverride",
                  width=width, height=height, deviceScaleFactor=1, mobile=is_phone)
        self.send("Emulation.setTouchEmulationEnabled", enabled=is_phone, maxTouchPoints=5)
        self.add_to_each_page(FRAMES + LUCK)

    def send(self, method, **params):
        return self.browser.send(method, self.session, **params)

    def close(self):
        self.browser.send("Target.disposeBrowserContext", **self.context)

    def add_to_each_page(self, script):
        self.send("Page.addScriptToEvaluateOnNewDocument", source=script)

    def ask(self, script):
        reply = self.send("Runtime.evaluate", expression=script, awaitPromise=True, returnByValue=True)
        assert "exceptionDetails" not in reply, (script, reply)
        return reply["result"].get("value")

    def wait_until(self, script):
        deadline = time.monotonic() + 30
        while time.monotonic() < deadline:
            with contextlib.suppress(Refused):
                if self.ask(f"!!({script})"):
                    return
            time.sleep(0.02)
        raise AssertionError(f"never true: {script}")

    def play(self, seconds):
        self.ask(f"play({seconds})")

    def texts(self, selector):
        return self.ask(f"[...document.querySelectorAll({selector!r})].map(it => it.textContent)")

    def click(self, label):
        self.ask(f"""[...document.querySelectorAll('button')]
            .find(it => (it.ariaLabel ?? it.textContent) == {label!r}).click()""")

    def key_down(self, code, key):
        self.send("Input.dispatchKeyEvent", type="rawKeyDown", code=code, key=key)

    def key_up(self, code, key):
        self.send("Input.dispatchKeyEvent", type="keyUp", code=code, key=key)


def run(*tests):
    """Gives each test the browser. This fails if any of them does, or the page reports an error."""
    signal.alarm(600)
    site = functools.partial(Site, directory=os.environ["SITE"])
    server = http.server.ThreadingHTTPServer(("127.0.0.1", 0), site)
    failures = 0
    with tempfile.TemporaryDirectory(ignore_cleanup_errors=True) as profile:
        browser = Browser(profile, f"http://127.0.0.1:{server.server_port}")
        threading.Thread(target=server.serve_forever, daemon=True).start()
        try:
            for test in tests:
                try:
                    test(browser)
                    assert not browser.errors, browser.errors
                except AssertionError as failure:
                    failures += 1
                    print(f"failed: {test.__name__}: {failure}")
                browser.errors.clear()
        finally:
            os.killpg(browser.process.pid, signal.SIGKILL)
            browser.process.wait()
    raise SystemExit(1 if failures else 0)


def expect(found, wanted):
    assert found == wanted, f"found {found}, and not {wanted}"
