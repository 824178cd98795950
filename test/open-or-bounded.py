#!/usr/bin/env python3
"""An open stretch must never be drawn like a bounded one.

Stet's page tests can't read a style, so this asks Chromium about the built site.
"""
import functools
import http.server
import json
import os
import shutil
import signal
import subprocess
import sys
import tempfile
import threading
import time


class Browser:
    """A headless Chromium with one tab, driven by the DevTools protocol."""

    def __init__(self, profile):
        program = os.environ.get("CHROME") or os.environ.get("CHROME_PATH") or shutil.which("chromium")
        if not program:
            sys.exit("This needs Chromium, on the PATH or in CHROME_PATH.")

        # Chromium reads commands from descriptor 3, and replies on 4.
        command = ["sh", "-c", 'exec "$@" 3<&0 4>&1 </dev/null >/dev/null', "sh", program]
        command += ["--headless", "--remote-debugging-pipe", f"--user-data-dir={profile}"]
        command += ["--disable-background-networking"]
        if os.environ.get("STET_NO_BROWSER_SANDBOX") == "1":  # As for Stet's own page tests.
            command.append("--no-sandbox")
        self.process = subprocess.Popen(command, stdin=subprocess.PIPE, stdout=subprocess.PIPE)
        self.last_id = 0
        self.session = {}
        target = self.call("Target.createTarget", url="about:blank")
        self.session = self.call("Target.attachToTarget", flatten=True, **target)

    def close(self):
        self.process.terminate()
        self.process.wait()

    def call(self, method, **params):
        self.last_id += 1
        request = {"id": self.last_id, "method": method, "params": params, **self.session}
        self.process.stdin.write(json.dumps(request).encode() + b"\0")
        self.process.stdin.flush()
        while (reply := self.read_message()).get("id") != self.last_id:
            pass
        if "error" in reply or "exceptionDetails" in reply["result"]:
            sys.exit(f"{method} failed: {reply}")
        return reply["result"]

    def read_message(self):
        message = bytearray()
        while (byte := self.process.stdout.read(1)) != b"\0":
            message += byte or sys.exit("Chromium has stopped.")
        return json.loads(message)

    def evaluate(self, script):
        return self.call("Runtime.evaluate", expression=script, returnByValue=True)["result"].get("value")

    def find(self, selector, text=""):
        """Waits for an element whose text starts so, and returns a script that gives it."""
        element = (
            f"[...document.querySelectorAll({json.dumps(selector)})]"
            f".find(it => it.textContent.startsWith({json.dumps(text)}))"
        )
        for _ in range(300):
            if self.evaluate(f"Boolean({element})"):
                return element
            time.sleep(0.1)
        sys.exit(f"The page has no {selector} with the text {text!r}.")

    def click(self, label):
        self.evaluate(f"{self.find('button', label)}.click()")

    def type(self, text):
        self.evaluate(f"{self.find('input')}.focus()")
        self.call("Input.insertText", text=text)

    def style(self, selector, name):
        return self.evaluate(f"getComputedStyle({self.find(selector)}).getPropertyValue('{name}')")


def expect(what, found, wanted):
    if found != wanted:
        sys.exit(f"{what} is {found}, and should be {wanted}.")


def line_style(browser, selector):
    if browser.style(selector, "stroke") == "none":
        return "not drawn"
    pattern = browser.style(selector, "stroke-dasharray").replace("none", "0px").split(", ")
    gaps = (pattern * 2)[1::2]
    return "solid" if set(gaps) == {"0px"} else "dashed"


def check_drawings(browser, verdict, status, line):
    browser.find(".bracket text", verdict)
    for width, media in [(340, "screen"), (700, "print"), (1280, "screen")]:
        browser.call(
            "Emulation.setDeviceMetricsOverride", width=width, height=800, deviceScaleFactor=1, mobile=False
        )
        browser.call("Emulation.setEmulatedMedia", media=media)
        where = f"{verdict}, for {media} at {width} pixels:"

        # The map's key is what tells a reader which color is which.
        key = {
            name: browser.style(f".map figcaption [data-status={name}]", "background-color")
            for name in ["high", "sound_low"]
        }
        expect(f"{where} the number of colors for high and low", len(set(key.values())), 2)
        expect(f"{where} the bracket's color", browser.style(".bracket .length", "stroke"), key[status])
        expect(f"{where} its caption's color", browser.style(".bracket text", "fill"), key[status])
        expect(f"{where} the bracket", line_style(browser, ".bracket .length"), line)
        expect(f"{where} the fence from GP6 to GP7", line_style(browser, ".map [data-after='6']"), line)


def check_the_example(browser, address):
    browser.call("Page.navigate", url=address)
    browser.click("See a worked example")
    check_drawings(browser, "Not bounded", "high", "dashed")

    browser.type("0.2")
    browser.click("Record")
    browser.find("button", "Dry")
    check_drawings(browser, "Not bounded", "high", "dashed")

    browser.click("Dry")
    check_drawings(browser, "Bounded", "sound_low", "solid")


def main():
    signal.signal(signal.SIGALRM, lambda *_: sys.exit("Chromium took over two minutes."))
    signal.alarm(120)
    handler = functools.partial(http.server.SimpleHTTPRequestHandler, directory=os.environ["SITE"])
    server = http.server.ThreadingHTTPServer(("127.0.0.1", 0), handler)
    threading.Thread(target=server.serve_forever, daemon=True).start()
    with tempfile.TemporaryDirectory(ignore_cleanup_errors=True) as profile:
        browser = Browser(profile)
        try:
            check_the_example(browser, f"http://127.0.0.1:{server.server_port}/")
        finally:
            browser.close()


main()
