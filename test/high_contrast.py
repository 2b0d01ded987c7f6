#!/usr/bin/env python3
# Reads the built page's pixels in Chromium with forced colors, which a page test can't turn on.
import functools
import http.server
import itertools
import json
import os
import shutil
import subprocess
import sys
import tempfile
import threading
import time

TONES = ["open", "banned", "limited"]

# Two areas are told apart if their average colors differ by this much, out of 255.
APART = 20


class Files(http.server.SimpleHTTPRequestHandler):
    def log_message(self, *_):
        pass


class Page:
    """A tab that's driven over Chromium's debugging pipes, which are its files 3 and 4."""

    def __init__(self, chromium):
        self.chromium, self.unread, self.session = chromium, b"", {}
        tab = self.call("Target.createTarget", url="about:blank")
        self.session = self.call("Target.attachToTarget", flatten=True, **tab)

    def call(self, method, **params):
        request = {"id": 1, "method": method, "params": params, **self.session}
        self.chromium.stdin.write(json.dumps(request).encode() + b"\0")
        self.chromium.stdin.flush()
        while True:
            while b"\0" not in self.unread:
                self.unread += self.chromium.stdout.read1() or sys.exit("Chromium ended")
            message, self.unread = self.unread.split(b"\0", 1)
            reply = json.loads(message)
            if "id" in reply:
                return reply.get("result") if "result" in reply else sys.exit(str(reply))

    def run(self, script):
        reply = self.call("Runtime.evaluate", expression=script, returnByValue=True, awaitPromise=True)
        assert "exceptionDetails" not in reply, reply
        return reply["result"].get("value")

    def each(self, selector, script):
        return self.run(f"[...document.querySelectorAll({json.dumps(selector)})].map(it => {script})")

    def boxes(self, selector):
        return self.each(selector, "it.getBoundingClientRect().toJSON()")

    def set_theme(self, forced):
        theme = {"forced-colors": "active" if forced else "none", "prefers-color-scheme": self.scheme}
        self.call("Emulation.setEmulatedMedia", features=[{"name": k, "value": v} for k, v in theme.items()])

    def open(self, url, scheme):
        self.scheme = scheme
        self.call("Emulation.setDeviceMetricsOverride", width=1400, height=1400, deviceScaleFactor=1, mobile=False)
        self.call("Page.navigate", url=f"{url}?{scheme}")
        deadline = time.monotonic() + 60
        while not self.run(f"location.search == '?{scheme}' && !!document.querySelector('.days')"):
            assert time.monotonic() < deadline, "the page didn't open"
            time.sleep(0.1)
        self.enter("[aria-label='Arrival date']", "2027-01-11")
        self.enter("[aria-label='Arrival time']", "10:00")

    def enter(self, selector, value):
        events = "['input', 'change'].map(name => it.dispatchEvent(new Event(name, { bubbles: true })))"
        assert self.each(selector, f"(it.value = '{value}', {events})"), selector

    def look(self):
        """Takes the picture that `color` reads, once nothing is moving."""
        self.run("""new Promise(requestAnimationFrame)
            .then(() => Promise.allSettled(document.getAnimations().map(it => it.finished)))""")
        png = self.call("Page.captureScreenshot")["data"]
        self.run(f"""createImageBitmap(new Blob([Uint8Array.from(atob('{png}'), c => c.charCodeAt(0))]))
            .then(picture => {{
                window.pen = new OffscreenCanvas(picture.width, picture.height).getContext('2d')
                pen.drawImage(picture, 0, 0)
            }})""")

    def color(self, x, y, width, height):
        area = ", ".join(str(round(n)) for n in (x, y, width, height))
        pixels = self.run(f"[...pen.getImageData({area}).data]")
        return [sum(pixels[channel::4]) / (len(pixels) / 4) for channel in range(3)]

    def inside(self, box, margin=2):
        return self.color(box["x"] + margin, box["y"] + margin, box["width"] - 2 * margin, box["height"] - 2 * margin)


def distance(first, second):
    return max(abs(a - b) for a, b in zip(first, second))


def check_monday(page):
    """Monday's six periods match the key, and the stay runs from 10 AM to noon."""
    key = {tone: page.inside(page.boxes(f".key .tone-{tone}")[0]) for tone in TONES}
    for first, second in itertools.combinations(TONES, 2):
        assert distance(key[first], key[second]) >= APART, f"{first} looks like {second} in the key"

    [row] = page.boxes("[data-day=Mon] .track")
    hour = row["width"] / 24
    for start, tone in [(4, "open"), (7, "banned"), (14, "limited"), (16.5, "banned"), (18.5, "limited"), (22, "open")]:
        seen = page.color(row["x"] + start * hour, row["bottom"] - 15, hour, 12)
        assert min(TONES, key=lambda other: distance(seen, key[other])) == tone, f"hour {start} doesn't look {tone}"

    stay = page.inside(page.boxes(".key-stay")[0], margin=1)
    assert all(distance(stay, key[tone]) >= APART for tone in TONES), "the stay looks like a period"
    [line] = page.boxes(".stay")
    for start, is_staying in [(8, False), (10.1, True), (11.4, True), (13, False)]:
        seen = page.color(row["x"] + start * hour, line["y"] + 2, hour / 2, 4)
        assert (distance(seen, stay) < APART) == is_staying, f"the stay's line is wrong at hour {start}"


def check_choices(page, selector, ticked):
    """Those that are ticked all look unlike those that aren't."""
    colors = [page.inside(box) for box in page.boxes(selector)]
    assert page.each(f"{selector} input", "it.checked") == ticked
    for i, j in itertools.combinations(range(len(ticked)), 2):
        assert ticked[i] == ticked[j] or distance(colors[i], colors[j]) >= 2 * APART, f"{selector} {i} looks like {j}"


def check_every_drawing(page):
    """Whatever is only a patch of color in the usual look still shows, with its own edge."""
    page.set_theme(forced=False)
    page.each("main :is(div, span, i):empty, .block, .pin", """{
        const { backgroundColor, backgroundImage } = getComputedStyle(it)
        it.toggleAttribute('data-patch', backgroundColor != 'rgba(0, 0, 0, 0)' || backgroundImage != 'none')
    }""")
    page.set_theme(forced=True)
    page.look()
    blank = page.color(0, 0, 2, 2)
    names, boxes = page.each("[data-patch]", "it.className"), page.boxes("[data-patch]")
    assert len(boxes) > 40
    for name, box in zip(names, boxes):
        for side in ["left", "right"]:
            lines = [page.color(box[side] + x, box["y"] + 2, 1, box["height"] - 4) for x in range(-2, 2)]
            assert any(distance(line, blank) >= 4 * APART for line in lines), f"{name} has no {side} edge"


def check_every_box(page, within):
    """Each checkbox and radio button looks different once it has been pressed."""
    selector = f"{within} input:is([type=checkbox], [type=radio])"
    count = len(page.boxes(selector))
    assert count > 5

    # The first radio button starts out chosen, so it goes last.
    for i in reversed(range(count)):
        before = page.inside(page.boxes(selector)[i])
        page.run(f"document.querySelectorAll('{selector}')[{i}].click()")
        page.look()
        assert distance(before, page.inside(page.boxes(selector)[i])) >= 2 * APART, f"box {i} in {within} looks the same"


def check(page):
    check_every_drawing(page)
    check_monday(page)
    check_choices(page, ".vehicle", [True] + [False] * 4)
    check_every_box(page, "main")
    page.each("[aria-label='Edit sign 4']", "it.click()")
    page.look()
    check_choices(page, "dialog .choice", [True] * 6 + [False])
    page.enter("dialog select:has([value=monthly])", "monthly")
    page.look()
    check_every_box(page, "dialog")
    page.each("dialog footer [type=button]", "it.click()")


def main():
    program = os.environ.get("CHROME") or os.environ.get("CHROME_PATH") or shutil.which("chromium")
    assert program, "set CHROME_PATH to Chromium's path"
    server = http.server.ThreadingHTTPServer(("127.0.0.1", 0), functools.partial(Files, directory=os.environ["SITE"]))
    threading.Thread(target=server.serve_forever, daemon=True).start()
    with tempfile.TemporaryDirectory(ignore_cleanup_errors=True) as profile:
        flags = ["--headless", "--no-sandbox", "--remote-debugging-pipe", f"--user-data-dir={profile}"]
        with_pipes = ["sh", "-c", 'exec "$@" 3<&0 4>&1 </dev/null >/dev/null 2>&1', "sh"]

        # Chromium ends when its pipes are closed.
        with subprocess.Popen([*with_pipes, program, *flags], stdin=subprocess.PIPE, stdout=subprocess.PIPE) as chromium:
            page = Page(chromium)
            for scheme in ["dark", "light"]:
                page.open(f"http://127.0.0.1:{server.server_port}/", scheme)
                check(page)


main()
