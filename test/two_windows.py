#!/usr/bin/env python3
# Saves an address in one window while Replan is searching in another. A page test can't do that,
# since its clock stands still during a search, and its tabs see each other's saves at once. A real
# window doesn't see them until its search is over.
import functools
import http.server
import json
import os
import subprocess
import tempfile
import threading
import time


class Site(http.server.SimpleHTTPRequestHandler):
    def log_message(self, *_):
        pass


class Chromium:
    """It's driven through files 3 and 4, by JSON messages that each end with a zero byte."""

    def __init__(self, profile):
        program = os.environ.get("CHROME_PATH") or "chromium"
        flags = ["--headless", "--no-sandbox", "--remote-debugging-pipe", f"--user-data-dir={profile}"]
        self.process = subprocess.Popen(
            ["sh", "-c", 'exec "$@" 3<&0 4>&1 </dev/null >/dev/null 2>&1', "sh", program, *flags],
            stdin=subprocess.PIPE,
            stdout=subprocess.PIPE,
        )
        self.sent = 0

    def send(self, method, session=None, **params):
        self.sent += 1
        message = {"id": self.sent, "method": method, "params": params}
        if session:
            message["sessionId"] = session
        self.process.stdin.write(json.dumps(message).encode() + b"\0")
        self.process.stdin.flush()
        while True:
            answer = json.loads(b"".join(iter(self.read_byte, b"\0")))
            if answer.get("id") == self.sent:
                assert "error" not in answer, answer
                return answer["result"]

    def read_byte(self):
        byte = self.process.stdout.read(1)
        assert byte, "Chromium has stopped"
        return byte


def element(selector, text=""):
    matches = f"[...document.querySelectorAll({json.dumps(selector)})]"
    return f"{matches}.find(it => it.textContent.includes({json.dumps(text)}))"


address_field = element("label", "Pickup address") + ".querySelector('input')"


class Window:
    def __init__(self, browser, url):
        target = browser.send("Target.createTarget", url=url, newWindow=True)
        attached = browser.send("Target.attachToTarget", flatten=True, **target)
        self.send = functools.partial(browser.send, session=attached["sessionId"])

    def find(self, expression):
        """Tries an expression in the page until it gives something."""
        for _ in range(600):
            answer = self.send("Runtime.evaluate", expression=expression, returnByValue=True)
            if "exceptionDetails" not in answer and answer["result"].get("value"):
                return answer["result"]["value"]
            time.sleep(0.05)
        raise AssertionError(f"the page never had {expression}")

    def click(self, selector, text=""):
        event = "new MouseEvent('click', { bubbles: true })"
        self.find(f"{element(selector, text)}.dispatchEvent({event}), true")

    def text(self, selector):
        return self.find(f"{element(selector)}.innerText")

    def open_toms_address(self):
        self.click('[aria-label="Tom\'s home"]')
        return self.find(f"{address_field}.value")


def check(browser, url):
    first = Window(browser, url)
    first.click('[aria-label="Priya cancels"]')
    first.click("[role=menuitem]", "Isn't coming at all")
    second = Window(browser, url)
    second.find(element(".scoreboard dd", "35/38") + ".innerText")
    assert second.open_toms_address() == "17 Tanner's Row"
    second.find(f"{address_field}.select(), true")
    second.send("Input.insertText", text="The Station")

    # A slow search leaves no doubt that the save comes in the middle of it.
    first.send("Emulation.setCPUThrottlingRate", rate=20)
    first.click("#replan")
    time.sleep(1)
    second.click("dialog button.primary", "Save")
    first.find("document.querySelector('#replan').ariaBusy !== 'true'")
    first.send("Emulation.setCPUThrottlingRate", rate=1)
    shown = first.text("body")

    for window in [first, second, Window(browser, url)]:
        found = (window.open_toms_address(), window.text(".scoreboard dd"))
        assert found == ("The Station", "35/38"), found
    assert "The club changed while Replan was searching" in shown, shown


def main():
    site = functools.partial(Site, directory=os.environ["SITE"])
    server = http.server.ThreadingHTTPServer(("127.0.0.1", 0), site)
    threading.Thread(target=server.serve_forever, daemon=True).start()
    with tempfile.TemporaryDirectory(ignore_cleanup_errors=True) as profile:
        browser = Chromium(profile)
        deadline = threading.Timer(180, browser.process.kill)
        deadline.start()
        try:
            check(browser, f"http://127.0.0.1:{server.server_port}/")
        finally:
            browser.process.terminate()
            browser.process.wait()
            deadline.cancel()


if __name__ == "__main__":
    main()
