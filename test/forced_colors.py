#!/usr/bin/env python3
"""Looks at the built page with forced colors on, which a page test can't turn on."""
import contextlib
import functools
import http.server
import json
import os
import subprocess
import tempfile
import threading
import time


class QuietHandler(http.server.SimpleHTTPRequestHandler):
    def log_message(self, *_):
        pass


class Tab:
    """A tab of Chromium, driven by its DevTools protocol."""

    def __init__(self, chromium, address):
        self.chromium, self.address = chromium, address
        self.unread, self.last_id, self.session = b"", 0, {}
        target = self.send("Target.createTarget", url="about:blank")
        self.session = self.send("Target.attachToTarget", flatten=True, **target)
        self.send("Emulation.setDeviceMetricsOverride",
                  width=1440, height=900, deviceScaleFactor=1, mobile=False)

    def send(self, method, **params):
        self.last_id += 1
        request = {"id": self.last_id, "method": method, "params": params, **self.session}
        self.chromium.stdin.write(json.dumps(request).encode() + b"\0")
        while True:
            while b"\0" not in self.unread:
                more = self.chromium.stdout.read(1 << 20)
                assert more, "Chromium has gone"
                self.unread += more
            message, self.unread = self.unread.split(b"\0", 1)
            reply = json.loads(message)
            if reply.get("id") == self.last_id:
                assert "error" not in reply, reply
                return reply["result"]

    def run(self, function, *arguments):
        """Calls a JavaScript function in the page, and lets the page draw."""
        call = f"""(async () => {{
          const result = await ({function})(...{json.dumps(arguments)});
          await new Promise(requestAnimationFrame);
          return result;
        }})()"""
        reply = self.send("Runtime.evaluate", expression=call, awaitPromise=True, returnByValue=True)
        assert "exceptionDetails" not in reply, reply
        return reply["result"].get("value")

    def wait_for(self, selector):
        deadline = time.monotonic() + 120
        check = f"document.querySelector({json.dumps(selector)}) != null"
        while not self.send("Runtime.evaluate", expression=check)["result"].get("value"):
            assert time.monotonic() < deadline, f"{selector} never came"
            time.sleep(0.05)

    def set_colors(self, theme, is_forced=True):
        self.send("Emulation.setEmulatedMedia", features=[
            {"name": "prefers-color-scheme", "value": theme},
            {"name": "forced-colors", "value": "active" if is_forced else "none"},
            {"name": "prefers-reduced-motion", "value": "reduce"},
        ])

    def open_console(self):
        self.run("() => document.body.replaceChildren()")
        self.send("Page.navigate", url=f"{self.address}/?seed=2")
        self.wait_for("aside")
        self.click("Pause")

    def click(self, *labels):
        for label in labels:
            self.run("""label => [...document.querySelectorAll("button")]
              .find(button => (button.ariaLabel ?? button.textContent.trim()) == label).click()""", label)

    def pick(self, label, option):
        self.run("""(label, text) => {
          const list = document.querySelector(`select[aria-label="${label}"]`);
          list.value = [...list.options].find(option => option.text == text).value;
          list.dispatchEvent(new Event("change", { bubbles: true }));
        }""", label, option)

    def colors_in(self, selector, margin=0):
        """The colors that are drawn where an element is, as (red, green, blue)."""
        x, y, width, height = self.run("""selector => {
          const box = document.querySelector(selector).getBoundingClientRect();
          return [box.x + scrollX, box.y + scrollY, box.width, box.height];
        }""", selector)
        clip = {"x": x - margin, "y": y - margin, "width": width + 2 * margin,
                "height": height + 2 * margin, "scale": 4}
        pixels = self.run("""async png => {
          const bytes = Uint8Array.from(atob(png), letter => letter.charCodeAt(0));
          const picture = await createImageBitmap(new Blob([bytes]));
          const pen = new OffscreenCanvas(picture.width, picture.height).getContext("2d");
          pen.drawImage(picture, 0, 0);
          return [...pen.getImageData(0, 0, picture.width, picture.height).data];
        }""", self.send("Page.captureScreenshot", clip=clip)["data"])
        return frozenset(zip(pixels[0::4], pixels[1::4], pixels[2::4]))


@contextlib.contextmanager
def open_tab():
    site = functools.partial(QuietHandler, directory=os.environ["SITE"])
    program = os.environ.get("CHROME_PATH") or os.environ.get("CHROME") or "chromium"

    # Chromium reads the protocol from descriptor 3, and answers on 4.
    with_pipes = ["sh", "-c", 'exec "$0" "$@" 3<&0 4>&1 </dev/null >/dev/null 2>&1', program]
    with (http.server.ThreadingHTTPServer(("127.0.0.1", 0), site) as server,
          tempfile.TemporaryDirectory(ignore_cleanup_errors=True) as profile):
        threading.Thread(target=server.serve_forever, daemon=True).start()
        options = ["--headless", "--no-sandbox", "--remote-debugging-pipe", f"--user-data-dir={profile}"]

        # It ends when its pipes are closed.
        with subprocess.Popen(with_pipes + options, bufsize=0,
                              stdin=subprocess.PIPE, stdout=subprocess.PIPE) as chromium:
            yield Tab(chromium, f"http://127.0.0.1:{server.server_port}")


failures = []


def expect(is_so, otherwise):
    if not is_so:
        failures.append(otherwise)


def whole_choices(tab, selector):
    """What each drop-down list shows, or None if it's narrower than its choices need."""
    return tab.run("""selector => [...document.querySelectorAll(selector)].map(list => {
      const width = list.offsetWidth;
      Object.assign(list.style, { flex: "none", width: "max-content", maxWidth: "none" });
      const is_whole = width >= list.offsetWidth;
      list.removeAttribute("style");
      return is_whole ? list.selectedOptions[0].text : null;
    })""", selector)


def check_a_plan(tab, theme):
    tab.set_colors(theme)
    tab.open_console()
    tab.click("Start the job", "Suggest tilts")
    tab.pick("Degrees down for Quarry NW", "12°")
    tab.pick("Antenna to add", "Larch Wood NE")
    tab.click("Add a row")
    tilts = whole_choices(tab, "aside li select")
    expect(tilts == ["1°", "12°", "11°"], f"{theme}: the rows show {tilts}")

    keys = {name: tab.colors_in(f".key-{name}")
            for name in ["gained", "lost", "crowded", "hole", "interference"]}
    tab.click("Go without")
    keys["call"] = tab.colors_in(".key-call")
    for name, colors in keys.items():
        others = [color for other in keys if other != name for color in keys[other]]
        expect(colors.difference(others), f"{theme}: the key for {name} has no color of its own")


with open_tab() as tab:
    for theme in ["dark", "light"]:
        check_a_plan(tab, theme)

if failures:
    raise SystemExit("\n".join(failures))
