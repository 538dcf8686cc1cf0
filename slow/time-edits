#!/usr/bin/env python3
"""Times an edit in the built page, on 36 bays that all leak and on the same bays when they hold.
Then it times them with dividers that all tie with the design check's way out, in heavy rain.

Run it from the project's top, or give it the folder of a site that's already built. It fails if
the leaks or the ties make an edit more than three times as slow.
"""
import functools
import http.server
import json
import os
import statistics
import subprocess
import sys
import tempfile
import threading
import time

# Moves the first tank to and fro by the arrow keys, and gives the milliseconds until each is drawn.
MOVES = """(async () => {
  const pause = ms => new Promise(done => setTimeout(done, ms));
  const tank = () => document.querySelector(".piece[aria-label='T1']");
  const place = () => tank().querySelector(".body").getAttribute("x");
  const press = key => tank().dispatchEvent(new KeyboardEvent("keydown", { key, bubbles: true }));
  press("Enter");
  const times = [];
  for (let i = 0; i < 30; i++) {
    await pause(100);
    const [before, start] = [place(), performance.now()];
    await press(i % 2 ? "ArrowLeft" : "ArrowRight");
    while (place() == before) {
      if (performance.now() - start > 10000) throw "the tank didn't move";
      await pause(0);
    }
    document.body.getBoundingClientRect();
    times.push(performance.now() - start);
  }
  return [document.querySelector(".eyebrow").innerText, times];
})()"""


def bays(outer_height, dividers=(6, 7, 8, 9, 10), **figures):
    items = []

    def add(kind, name, x, y, width, depth, height):
        rect = {"x": x, "y": y, "width": width, "depth": depth}
        items.append({"id": len(items) + 1, "kind": kind, "name": name, "rect": rect, "height": height})

    for i, height in enumerate([outer_height, *dividers, outer_height]):
        add("wall", "Wall", 420 * i - 20, -20, 20, 2540, height)
        add("wall", "Wall", -20, 420 * i - 20, 2540, 20, height)
    for i in range(36):
        add("tank", f"T{i + 1}", i % 6 * 420 + 30, i // 6 * 420 + 30, 300, 300, 900 + 10 * i)
    return json.dumps({"items": items, "figures": figures})


class Tab:
    """Speaks Chromium's debugging protocol, over a pair of pipes."""

    def __init__(self, browser):
        self.browser, self.unread, self.count, self.session = browser, b"", 0, {}
        target = self.call("Target.createTarget", url="about:blank")
        self.session = self.call("Target.attachToTarget", flatten=True, **target)

    def call(self, method, **params):
        self.count += 1
        message = {"id": self.count, "method": method, "params": params, **self.session}
        self.browser.stdin.write(json.dumps(message).encode() + b"\0")
        self.browser.stdin.flush()
        while True:
            while b"\0" not in self.unread:
                self.unread += self.browser.stdout.read1() or sys.exit("Chromium stopped.")
            text, self.unread = self.unread.split(b"\0", 1)
            if (reply := json.loads(text)).get("id") == self.count:
                return reply["result"]

    def visit(self, url):
        self.call("Page.navigate", url=url)
        time.sleep(2)

    def run(self, code):
        reply = self.call("Runtime.evaluate", expression=code, awaitPromise=True, returnByValue=True)
        if "exceptionDetails" in reply:
            sys.exit(str(reply["exceptionDetails"]))
        return reply["result"].get("value")


class Files(http.server.SimpleHTTPRequestHandler):
    def log_message(self, *_):
        pass


def time_move(tab, url, yard):
    tab.visit(url)
    tab.run(f"localStorage.setItem('yard', {json.dumps(yard)})")
    tab.visit(url)
    verdict, times = tab.run(MOVES)
    print(f"{verdict}: {statistics.median(times):.0f} ms")
    return statistics.median(times)


def main(site=None):
    with tempfile.TemporaryDirectory(ignore_cleanup_errors=True) as folder:
        if site is None:
            site = f"{folder}/site"
            subprocess.run(["stet", "build", "-o", site], check=True)
        server = http.server.ThreadingHTTPServer(("127.0.0.1", 0), functools.partial(Files, directory=site))
        threading.Thread(target=server.serve_forever, daemon=True).start()
        browser = subprocess.Popen(
            ["sh", "-c", 'exec "$@" 3<&0 4>&1 >/dev/null 2>&1', "sh", os.environ.get("CHROME_PATH", "chromium"),
             "--headless", "--no-sandbox", "--remote-debugging-pipe", "--force-prefers-reduced-motion",
             "--window-size=1366,900", f"--user-data-dir={folder}/profile"],
            stdin=subprocess.PIPE, stdout=subprocess.PIPE)
        try:
            tab, url = Tab(browser), f"http://127.0.0.1:{server.server_port}/"
            leaking, holding = time_move(tab, url, bays(15)), time_move(tab, url, bays(60))
            tied = time_move(tab, url, bays(60, dividers=[50] * 5, rain=250))
        finally:
            browser.terminate()
            browser.wait()
    if max(leaking, tied) > 3 * holding:
        sys.exit("The leaks or the ties make an edit more than three times as slow.")


main(*sys.argv[1:])
