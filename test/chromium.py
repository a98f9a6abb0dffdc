"""Drives the built site in a real Chromium, for what a page test can't make a browser do."""
import contextlib
import functools
import http.server
import json
import os
import select
import shutil
import subprocess
import tempfile
import threading
import time

# Only a failure waits this long.
PATIENCE = 60


class QuietHandler(http.server.SimpleHTTPRequestHandler):
    def log_message(self, *_):
        pass


@contextlib.contextmanager
def open_browser(*flags):
    """Serves the site on the loopback address, and starts a browser that has nothing saved."""
    handler = functools.partial(QuietHandler, directory=os.environ["SITE"])
    with (
        http.server.ThreadingHTTPServer(("127.0.0.1", 0), handler) as server,
        tempfile.TemporaryDirectory(ignore_cleanup_errors=True) as profile,
    ):
        threading.Thread(target=server.serve_forever, daemon=True).start()
        browser = Browser(f"http://127.0.0.1:{server.server_port}", profile, flags)
        try:
            yield browser
        finally:
            browser.close()
            server.shutdown()


class Browser:
    def __init__(self, origin, profile, flags):
        self.origin, self.last_id, self.unread = origin, 0, b""
        program = os.environ.get("CHROME_PATH") or shutil.which("chromium")

        # DevTools reads its commands from descriptor 3, and replies on 4.
        self.process = subprocess.Popen(
            ["sh", "-c", 'exec "$@" 3<&0 4>&1 </dev/null >/dev/null 2>&1', "sh", program]
            + ["--headless", "--no-sandbox", "--remote-debugging-pipe", "--window-size=1280,900"]
            + ["--disable-background-networking", f"--user-data-dir={profile}", *flags],
            stdin=subprocess.PIPE,
            stdout=subprocess.PIPE,
            bufsize=0,
        )

    def call(self, method, session=None, **params):
        self.last_id += 1
        command = {"id": self.last_id, "method": method, "params": params}
        if session:
            command["sessionId"] = session
        self.process.stdin.write(json.dumps(command).encode() + b"\0")
        while (reply := self.next_message()).get("id") != self.last_id:
            pass
        if "error" in reply:
            raise RuntimeError(f"{method}: {reply['error']}")
        return reply["result"]

    def next_message(self):
        while b"\0" not in self.unread:
            is_ready = select.select([self.process.stdout], [], [], PATIENCE)[0]
            more = is_ready and self.process.stdout.read(1 << 16)
            assert more, "Chromium stopped answering"
            self.unread += more
        message, self.unread = self.unread.split(b"\0", 1)
        return json.loads(message)

    def open_tab(self, address, less_motion=True):
        target = self.call("Target.createTarget", url="about:blank")["targetId"]
        session = self.call("Target.attachToTarget", targetId=target, flatten=True)["sessionId"]
        tab = Tab(self, session)
        tab.set_less_motion(less_motion)
        tab.visit(address)
        return tab

    def close(self):
        # Chromium ends when its pipe is closed.
        self.process.stdin.close()
        try:
            self.process.wait(10)
        except subprocess.TimeoutExpired:
            self.process.kill()


class Tab:
    def __init__(self, browser, session):
        self.browser, self.session = browser, session

    def call(self, method, **params):
        return self.browser.call(method, self.session, **params)

    def run(self, script):
        reply = self.call("Runtime.evaluate", expression=script, returnByValue=True, awaitPromise=True)
        assert "exceptionDetails" not in reply, reply["exceptionDetails"]
        return reply["result"].get("value")

    def wait_until(self, script, wanted=True):
        deadline = time.monotonic() + PATIENCE
        while (found := self.run(script)) != wanted:
            assert time.monotonic() < deadline, f"{script}\n  is {found}\n  and not {wanted}"
            time.sleep(0.05)

    def set_less_motion(self, is_less):
        motion = {"name": "prefers-reduced-motion", "value": "reduce" if is_less else "no-preference"}
        self.call("Emulation.setEmulatedMedia", features=[motion])

    def visit(self, address):
        self.call("Page.navigate", url=self.browser.origin + address)
        self.wait_until("document.querySelector('.progress') !== null")

    def shows(self, selector, text):
        self.wait_until(f"document.querySelector({selector!r})?.textContent", text)

    def click(self, *labels):
        """Clicks each button in turn, once it's there. A label may be just how a button's starts."""
        for label in labels:
            self.wait_until(f"""(button => Boolean(button) && (button.click(), true))(
                [...document.querySelectorAll('button:enabled')]
                    .find(it => (it.ariaLabel ?? it.textContent).startsWith({label!r})))""")

    def answer(self, answers):
        """Answers hole after hole, as in "D↺ B↻", and stays at the last one's verdict."""
        for i, (letter, turn) in enumerate(answers.split()):
            if i > 0:
                self.click("Next hole")
            self.click(f"Horn {letter}", "Clockwise" if turn == "↻" else "Anticlockwise")
