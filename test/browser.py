"""What the scripts share: the built site, and a real browser to open it in."""
import contextlib
import functools
import http.server
import json
import os
import shutil
import signal
import subprocess
import sys
import tempfile
import threading
import time

CHROMIUM = os.environ.get("CHROME_PATH") or shutil.which("chromium")
PATIENCE_SECONDS = 60

SHARED_HELPERS = """
const all = selector => [...document.querySelectorAll(selector)];
const pause = ms => new Promise(resolve => setTimeout(resolve, ms));
"""


class Browser:
    """A headless Chromium with one tab, driven through its debugging pipe."""

    def __init__(self, profile, address):
        flags = ["--headless", "--remote-debugging-pipe", f"--user-data-dir={profile}"]
        if os.geteuid() == 0:
            flags.append("--no-sandbox")  # Chromium won't start as root without this.

        # Chromium reads its commands from file 3, and answers on file 4.
        self.process = subprocess.Popen(
            ["sh", "-c", 'exec "$@" 3<&0 4>&1 >/dev/null 2>&1', "sh", CHROMIUM, *flags],
            stdin=subprocess.PIPE,
            stdout=subprocess.PIPE,
            start_new_session=True,
        )
        self.session = None
        tab = self.call("Target.createTarget", url=address)["targetId"]
        self.session = self.call("Target.attachToTarget", targetId=tab, flatten=True)["sessionId"]

    def call(self, method, **params):
        command = {"id": 1, "method": method, "params": params}
        if self.session:
            command["sessionId"] = self.session
        self.process.stdin.write(json.dumps(command).encode() + b"\0")
        self.process.stdin.flush()
        while True:
            message = json.loads(b"".join(iter(self.read_byte, b"\0")))
            if "id" in message:
                return message.get("result", {})

    def read_byte(self):
        return self.process.stdout.read(1) or sys.exit("Chromium stopped.")

    def evaluate(self, expression):
        answer = self.call("Runtime.evaluate", expression=expression, awaitPromise=True)
        return answer.get("result", {}).get("value")

    def define(self, helpers):
        """Gives the page a script's JavaScript, and `all` and `pause`, until it's reloaded."""
        self.evaluate(SHARED_HELPERS + helpers)

    def wait_for(self, expression, expected):
        deadline = time.monotonic() + PATIENCE_SECONDS
        while True:
            found = self.evaluate(expression)
            if found == expected:
                return
            if time.monotonic() > deadline:
                sys.exit(f"Expected {expected!r}, and found {found!r}.")
            time.sleep(0.2)

    def click(self, label):
        button = f"document.querySelector(`[aria-label='{label}']`)"
        self.wait_for(f"{button}.click(), 'clicked'", "clicked")
        time.sleep(0.6)  # The page ignores a second press that comes too soon.

    def expect_texts(self, selector, texts):
        found = f"[...document.querySelectorAll('{selector}')].map(it => it.textContent).join()"
        self.wait_for(found, ",".join(texts))

    def close(self):
        os.killpg(self.process.pid, signal.SIGKILL)
        self.process.wait()


def serve_site():
    """Returns the site's address, or skips the script if there's no browser to open it."""
    if not CHROMIUM:
        with open(os.environ["SKIP_FILE"], "w") as reason:
            reason.write("There's no Chromium.")
        sys.exit()

    files = functools.partial(http.server.SimpleHTTPRequestHandler, directory=os.environ["SITE"])
    server = http.server.ThreadingHTTPServer(("127.0.0.1", 0), files)
    threading.Thread(target=server.serve_forever, daemon=True).start()
    return f"http://127.0.0.1:{server.server_port}/"


@contextlib.contextmanager
def new_profile():
    """Gives a function that opens the site in a browser. Each one finds what the last one saved."""
    address = serve_site()
    with tempfile.TemporaryDirectory(ignore_cleanup_errors=True) as profile:
        yield lambda: contextlib.closing(Browser(profile, address))


@contextlib.contextmanager
def first_visit():
    """Gives a browser that has opened the site for the first time, and kills it afterwards."""
    with new_profile() as open_browser, open_browser() as browser:
        yield browser
