#!/usr/bin/env python3
"""Looks at the built page with forced colors on, which a page test can't turn on."""
import contextlib
import functools
import http.server
import json
import os
import re
import signal
import subprocess
import tempfile
import threading
import time


class QuietHandler(http.server.SimpleHTTPRequestHandler):
    def log_message(self, *_):
        pass


class Tab:
    """A tab of Chromium, driven by its DevTools protocol."""

    def __init__(self, chromium, address):
        self.chromium, self.address = chromium, address
        self.unread, self.last_id, self.session = b"", 0, {}
        target = self.send("Target.createTarget", url="about:blank")
        self.session = self.send("Target.attachToTarget", flatten=True, **target)
        self.send("Emulation.setDeviceMetricsOverride",
                  width=1440, height=900, deviceScaleFactor=1, mobile=False)

    def send(self, method, **params):
        self.last_id += 1
        request = {"id": self.last_id, "method": method, "params": params, **self.session}
        self.chromium.stdin.write(json.dumps(request).encode() + b"\0")
        while True:
            while b"\0" not in self.unread:
                more = self.chromium.stdout.read(1 << 20)
                assert more, "Chromium has gone"
                self.unread += more
            message, self.unread = self.unread.split(b"\0", 1)
            reply = json.loads(message)
            if reply.get("id") == self.last_id:
                assert "error" not in reply, reply
                return reply["result"]

    def run(self, function, *arguments):
        """Calls a JavaScript function in the page, and lets the page draw."""
        call = f"""(async () => {{
          const result = await ({function})(...{json.dumps(arguments)});
          await new Promise(requestAnimationFrame);
          return result;
        }})()"""
        reply = self.send("Runtime.evaluate", expression=call, awaitPromise=True, returnByValue=True)
        assert "exceptionDetails" not in reply, reply
        return reply["result"].get("value")

    def wait_for(self, selector):
        check = f"document.querySelector({json.dumps(selector)}) != null"
        while not self.send("Runtime.evaluate", expression=check)["result"].get("value"):
            time.sleep(0.05)

    def set_colors(self, theme, is_forced=True):
        self.send("Emulation.setEmulatedMedia", features=[
            {"name": "prefers-color-scheme", "value": theme},
            {"name": "forced-colors", "value": "active" if is_forced else "none"},
            {"name": "prefers-reduced-motion", "value": "reduce"},
        ])

    def open_console(self):
        self.run("() => document.body.replaceChildren()")
        self.send("Page.navigate", url=f"{self.address}/?seed=2")
        self.wait_for("aside")
        self.click("Pause")

    def click(self, *labels):
        for label in labels:
            self.run("""label => [...document.querySelectorAll("button")]
              .find(button => (button.ariaLabel ?? button.textContent.trim()) == label).click()""", label)

    def pick(self, label, option):
        self.run("""(label, text) => {
          const list = document.querySelector(`select[aria-label="${label}"]`);
          list.value = [...list.options].find(option => option.text == text).value;
          list.dispatchEvent(new Event("change", { bubbles: true }));
        }""", label, option)

    def colors_in(self, selector, margin=0):
        """The colors that are drawn where an element is, as (red, green, blue)."""
        x, y, width, height = self.run("""selector => {
          const box = document.querySelector(selector).getBoundingClientRect();
          return [box.x + scrollX, box.y + scrollY, box.width, box.height];
        }""", selector)
        clip = {"x": x - margin, "y": y - margin, "width": width + 2 * margin,
                "height": height + 2 * margin, "scale": 4}
        pixels = self.run("""async png => {
          const bytes = Uint8Array.from(atob(png), letter => letter.charCodeAt(0));
          const picture = await createImageBitmap(new Blob([bytes]));
          const pen = new OffscreenCanvas(picture.width, picture.height).getContext("2d");
          pen.drawImage(picture, 0, 0);
          return [...pen.getImageData(0, 0, picture.width, picture.height).data];
        }""", self.send("Page.captureScreenshot", clip=clip)["data"])
        return frozenset(zip(pixels[0::4], pixels[1::4], pixels[2::4]))


@contextlib.contextmanager
def open_tab():
    site = functools.partial(QuietHandler, directory=os.environ["SITE"])
    program = os.environ.get("CHROME_PATH") or os.environ.get("CHROME") or "chromium"

    # Chromium reads the protocol from descriptor 3, and answers on 4.
    with_pipes = ["sh", "-c", 'exec "$0" "$@" 3<&0 4>&1 </dev/null >/dev/null 2>&1', program]
    with (http.server.ThreadingHTTPServer(("127.0.0.1", 0), site) as server,
          tempfile.TemporaryDirectory(ignore_cleanup_errors=True) as profile):
        threading.Thread(target=server.serve_forever, daemon=True).start()
        options = ["--headless", "--remote-debugging-pipe", f"--user-data-dir={profile}"]
        if os.geteuid() == 0:
            options.append("--no-sandbox")  # Root can't have Chromium's sandbox.

        # It ends when its pipes are closed.
        with subprocess.Popen(with_pipes + options, bufsize=0,
                              stdin=subprocess.PIPE, stdout=subprocess.PIPE) as chromium:
            yield Tab(chromium, f"http://127.0.0.1:{server.server_port}")


failures = []


def expect(is_so, otherwise):
    if not is_so:
        failures.append(otherwise)


def whole_choices(tab, selector):
    """What each drop-down list shows, or None if it's narrower than its choices need."""
    return tab.run("""selector => [...document.querySelectorAll(selector)].map(list => {
      const width = list.offsetWidth;
      Object.assign(list.style, { flex: "none", width: "max-content", maxWidth: "none" });
      const is_whole = width >= list.offsetWidth;
      list.removeAttribute("style");
      return is_whole ? list.selectedOptions[0].text : null;
    })""", selector)


def check_a_plan(tab, theme):
    tab.set_colors(theme)
    tab.open_console()
    tab.click("Start the job", "Suggest tilts")
    tab.pick("Degrees down for Quarry NW", "12°")
    tab.pick("Antenna to add", "Larch Wood NE")
    tab.click("Add a row")
    tilts = whole_choices(tab, "aside li select")
    expect(tilts == ["1°", "12°", "11°"], f"{theme}: the rows show {tilts}")

    keys = {name: tab.colors_in(f".key-{name}")
            for name in ["gained", "lost", "crowded", "hole", "interference"]}
    tab.click("Go without")
    keys["call"] = tab.colors_in(".key-call")
    for name, colors in keys.items():
        others = [color for other in keys if other != name for color in keys[other]]
        expect(colors.difference(others), f"{theme}: the key for {name} has no color of its own")


# The shape on the map that each key stands for, and the paint that gives it its color.
SHAPES = {
    "key-call": (".tower-raven_crag .callers", "stroke"),
    "key-dropped": (".mark.dropped", "stroke"),
    "key-blocked": (".mark.blocked", "stroke"),
    "key-usual": (".usual-gaps", "fill"),
    "key-hole": ("path.holes", "stroke"),
    "key-interference": ("path.interference", "stroke"),
    "key-gained": ("path.gained", "stroke"),
    "key-lost": ("path.lost", "stroke"),
    "key-crowded": (".crowd-mark path", "fill"),
}


def contrast(one, other):
    """As WCAG measures it. A shape needs 3 to be seen."""
    def light(color):
        red, green, blue = [part / 3294.6 if part <= 10 else ((part + 14.025) / 269.025) ** 2.4
                            for part in color]
        return 0.05 + 0.2126 * red + 0.7152 * green + 0.0722 * blue

    return max(light(one) / light(other), light(other) / light(one))


def check_keys(tab, theme):
    for key in tab.run("() => [...document.querySelectorAll('[aria-label=Legend] i')].map(i => i.className)"):
        paint = tab.run("(shape, paint) => getComputedStyle(document.querySelector(shape))[paint]", *SHAPES[key])
        on_map = tuple(int(part) for part in re.findall(r"\d+", paint))
        drawn = tab.colors_in(f".{key}", margin=1)
        expect(on_map in drawn, f"{theme}: {key} doesn't match the map")
        expect(any(contrast(on_map, color) >= 3 for color in drawn), f"{theme}: {key} doesn't stand out")


def swatches(tab):
    """Everything that has only a background to show, such as a key or a bar."""
    return tab.run("""() => [...document.querySelectorAll("main *:not(svg, svg *, input)")]
      .filter(element => element.checkVisibility())
      .flatMap(element => ["", "::before"].flatMap(part => {
        const { content, backgroundColor, backgroundImage } = getComputedStyle(element, part);
        const is_bare = part ? content == '""' : !element.childElementCount && !element.textContent;
        const is_painted = backgroundColor != "rgba(0, 0, 0, 0)" || backgroundImage != "none";
        const name = `${element.localName}${part} "${element.className || element.parentElement.className}"`;
        return is_bare && is_painted ? [[name, backgroundColor, backgroundImage]] : [];
      }))""")


def check_screen(tab, with_keys=False):
    tab.set_colors("dark", is_forced=False)
    usual = swatches(tab)
    expect(usual, "a screen has no swatches to compare")
    for theme in ["dark", "light"]:
        tab.set_colors(theme)
        forced = swatches(tab)
        for swatch in usual:
            expect(swatch in forced, f"{theme}: {swatch[0]} loses its color")
        expect(None not in whole_choices(tab, "select"), f"{theme}: a drop-down list is cut off")
        if with_keys:
            check_keys(tab, theme)


def follow_advice_until(tab, *selectors):
    tab.run("""async selectors => {
      while (!selectors.every(selector => document.querySelector(selector))) {
        (document.querySelector("aside .primary") ?? document.querySelector("[aria-label=Fast]")).click();
        await new Promise(requestAnimationFrame);
      }
      document.querySelector("[aria-label=Pause]").click();
    }""", selectors)


def check_every_screen(tab):
    # The page's frames seem 15 times as long, so that a whole job takes seconds.
    tab.send("Page.enable")
    tab.send("Page.addScriptToEvaluateOnNewDocument", source="""{
      const request = requestAnimationFrame;
      window.requestAnimationFrame = draw => request(time => draw(time * 15));
    }""")
    tab.open_console()
    check_screen(tab)

    tab.click("Start the job", "Suggest tilts")
    tab.pick("Degrees down for Quarry NW", "12°")
    check_screen(tab, with_keys=True)

    tab.click("Go without", "Cut the power", "Antennas")
    follow_advice_until(tab, ".mark.dropped", ".mark.blocked")
    check_screen(tab, with_keys=True)

    follow_advice_until(tab, "dialog")
    tab.wait_for("#verdict")
    check_screen(tab)


# If something never comes, this ends the wait for it.
signal.alarm(300)
with open_tab() as tab:
    for theme in ["dark", "light"]:
        check_a_plan(tab, theme)
    check_every_screen(tab)

if failures:
    raise SystemExit("\n".join(dict.fromkeys(failures)))
