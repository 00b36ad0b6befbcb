#!/usr/bin/env python3
"""Checks that a captain's work outlasts a browser that's killed, which a page test can't do."""
import contextlib
import functools
import http.server
import json
import os
import shutil
import signal
import subprocess
import sys
import tempfile
import threading
import time

CHROMIUM = os.environ.get("CHROME_PATH") or shutil.which("chromium")
PATIENCE_SECONDS = 60


class Browser:
    """A headless Chromium with one tab, driven through its debugging pipe."""

    def __init__(self, profile, address):
        flags = ["--headless", "--remote-debugging-pipe", f"--user-data-dir={profile}"]
        if os.geteuid() == 0:
            flags.append("--no-sandbox")  # Chromium won't start as root without this.

        # Chromium reads its commands from file 3, and answers on file 4.
        self.process = subprocess.Popen(
            ["sh", "-c", 'exec "$@" 3<&0 4>&1 >/dev/null 2>&1', "sh", CHROMIUM, *flags],
            stdin=subprocess.PIPE,
            stdout=subprocess.PIPE,
            start_new_session=True,
        )
        self.session = None
        tab = self.call("Target.createTarget", url=address)["targetId"]
        self.session = self.call("Target.attachToTarget", targetId=tab, flatten=True)["sessionId"]

    def call(self, method, **params):
        command = {"id": 1, "method": method, "params": params}
        if self.session:
            command["sessionId"] = self.session
        self.process.stdin.write(json.dumps(command).encode() + b"\0")
        self.process.stdin.flush()
        while True:
            message = json.loads(b"".join(iter(self.read_byte, b"\0")))
            if "id" in message:
                return message.get("result", {})

    def read_byte(self):
        return self.process.stdout.read(1) or sys.exit("Chromium stopped.")

    def wait_for(self, expression, expected):
        deadline = time.monotonic() + PATIENCE_SECONDS
        while True:
            found = self.call("Runtime.evaluate", expression=expression).get("result", {})
            if found.get("value") == expected:
                return
            if time.monotonic() > deadline:
                sys.exit(f"Expected {expected!r}, and found {found.get('value')!r}.")
            time.sleep(0.2)

    def click(self, label):
        button = f"document.querySelector(`[aria-label='{label}']`)"
        self.wait_for(f"{button}.click(), 'clicked'", "clicked")
        time.sleep(0.6)  # The page ignores a second press that comes too soon.

    def expect_texts(self, selector, texts):
        found = f"[...document.querySelectorAll('{selector}')].map(it => it.textContent).join()"
        self.wait_for(found, ",".join(texts))

    def close(self):
        os.killpg(self.process.pid, signal.SIGKILL)
        self.process.wait()


def expect_the_work(browser):
    browser.expect_texts(
        ".substitute :is(b, .badge)",
        ["Aisha Rahman", "Waiting for an answer", "Amara Diallo", "Playing"],
    )
    browser.expect_texts(".funnel li:has(button) .person", ["Ravi Menon"])


def main():
    if not CHROMIUM:
        with open(os.environ["SKIP_FILE"], "w") as reason:
            reason.write("There's no Chromium.")
        return

    files = functools.partial(http.server.SimpleHTTPRequestHandler, directory=os.environ["SITE"])
    server = http.server.ThreadingHTTPServer(("127.0.0.1", 0), files)
    threading.Thread(target=server.serve_forever, daemon=True).start()
    address = f"http://127.0.0.1:{server.server_port}/"

    with tempfile.TemporaryDirectory(ignore_cleanup_errors=True) as profile:
        with contextlib.closing(Browser(profile, address)) as browser:
            # Chromium writes a page's first save within seconds, and then holds the rest back.
            browser.click("Pick Amara Diallo for Priya")
            time.sleep(7)
            browser.click("Amara Diallo said yes")
            browser.click("Pick Aisha Rahman for Ingrid")
            browser.click("Ravi Menon said no to standing in for Tomás")
            expect_the_work(browser)
            time.sleep(10)

        with contextlib.closing(Browser(profile, address)) as browser:
            expect_the_work(browser)


main()
