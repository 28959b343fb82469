"""Opens the built page in Chromium, for the scripts that need what a page test can't set up."""
import contextlib
import fcntl
import functools
import http.server
import json
import os
import shutil
import signal
import subprocess
import tempfile
import threading
import time


class QuietFiles(http.server.SimpleHTTPRequestHandler):
    def log_message(self, *_):
        pass


@contextlib.contextmanager
def serving_the_site():
    """Serves the built site on the loopback address, and gives its URL."""
    files = functools.partial(QuietFiles, directory=os.environ["SITE"])
    with http.server.ThreadingHTTPServer(("127.0.0.1", 0), files) as server:
        threading.Thread(target=server.serve_forever, daemon=True).start()
        try:
            yield f"http://127.0.0.1:{server.server_port}/"
        finally:
            server.shutdown()


def new_profile():
    return tempfile.TemporaryDirectory(ignore_cleanup_errors=True)


@contextlib.contextmanager
def open_tab(profile):
    """Starts Chromium with its data in this folder, and kills it afterward, as a crash would."""
    names = [os.environ.get("CHROME_PATH"), os.environ.get("CHROME"), "chromium", "google-chrome"]
    program = next(filter(None, (shutil.which(name) for name in names if name)))
    flags = ["--headless", "--remote-debugging-pipe", f"--user-data-dir={profile}"]
    if os.geteuid() == 0:
        flags.append("--no-sandbox")

    # Chromium reads its orders from descriptor 3, and replies on 4.
    orders, replies = os.pipe(), os.pipe()
    ends = [fcntl.fcntl(end, fcntl.F_DUPFD, 10) for end in (orders[0], replies[1])]
    browser = subprocess.Popen(
        ["bash", "-c", f'exec "$@" 3<&{ends[0]} 4>&{ends[1]}', "-", program, *flags],
        pass_fds=ends,
        stderr=subprocess.DEVNULL,
        start_new_session=True,
    )
    for end in (*ends, orders[0], replies[1]):
        os.close(end)

    with browser, open(orders[1], "wb") as sending, open(replies[0], "rb") as hearing:
        try:
            yield Tab(sending, hearing)
        finally:
            os.killpg(browser.pid, signal.SIGKILL)


def wait_until(wanted, is_there):
    deadline = time.monotonic() + 60
    while not is_there():
        assert time.monotonic() < deadline, f"the page never had {wanted}"
        time.sleep(0.1)


class Tab:
    def __init__(self, sending, hearing):
        self.sending, self.hearing, self.unread = sending, hearing, b""
        self.calls, self.session = 0, {}
        target = self.call("Target.createTarget", url="about:blank")
        self.session = self.call("Target.attachToTarget", **target, flatten=True)

    def call(self, method, **params):
        """Calls a method of the DevTools protocol."""
        self.calls += 1
        order = {"id": self.calls, "method": method, "params": params, **self.session}
        self.sending.write(json.dumps(order).encode() + b"\0")
        self.sending.flush()
        while True:
            while b"\0" not in self.unread:
                more = self.hearing.read1()
                assert more, "Chromium has stopped"
                self.unread += more

            message, self.unread = self.unread.split(b"\0", 1)
            reply = json.loads(message)
            if reply.get("id") == self.calls:
                assert "error" not in reply, reply
                return reply["result"]

    def run(self, function, *arguments):
        """Calls a JavaScript function in the page."""
        code = f"({function})(...{json.dumps(arguments)})"
        options = dict(returnByValue=True, awaitPromise=True)
        reply = self.call("Runtime.evaluate", expression=code, **options)
        assert "exceptionDetails" not in reply, reply
        return reply["result"].get("value")

    def wait_for(self, text):
        shows = "text => document.body?.innerText.includes(text)"
        wait_until(repr(text), lambda: self.run(shows, text))

    def press(self, label):
        self.run(
            """label => [...document.querySelectorAll("button")]
              .find(it => (it.ariaLabel ?? it.textContent) == label).click()""",
            label,
        )
