"""Opens the built site in Chromium, for scripts that need what a page test can't set: the browser's
font size, and how far a finger slides before the browser scrolls."""
import contextlib
import functools
import http.server
import itertools
import json
import os
import random
import shutil
import subprocess
import sys
import tempfile
import threading


class QuietHandler(http.server.SimpleHTTPRequestHandler):
    def log_message(self, *_):
        pass


class Tab:
    """Talks to one tab in the DevTools protocol, whose messages each end with a zero byte."""

    def __init__(self, chromium, address):
        self.chromium, self.unread, self.session = chromium, b"", {}
        target = self.call("Target.createTarget", url="about:blank")
        self.session = self.call("Target.attachToTarget", flatten=True, **target)
        self.call("Page.enable")
        reduced = {"name": "prefers-reduced-motion", "value": "reduce"}
        self.call("Emulation.setEmulatedMedia", features=[reduced])
        self.call("Page.navigate", until="Page.loadEventFired", url=address)

    def call(self, method, until=None, **params):
        """Waits for the answer, and also for the event that `until` names."""
        request = {"id": 1, "method": method, "params": params, **self.session}
        self.chromium.stdin.write(json.dumps(request).encode() + b"\0")
        answer = None
        while answer is None or until:
            message = self.receive()
            if "error" in message:
                raise RuntimeError(f"{method}: {message['error']}")
            answer = message.get("result", answer)
            if message.get("method") == until:
                until = None
        return answer

    def receive(self):
        while b"\0" not in self.unread:
            more = self.chromium.stdout.read(1 << 16)
            if not more:
                raise RuntimeError("Chromium has gone")
            self.unread += more
        message, self.unread = self.unread.split(b"\0", 1)
        return json.loads(message)

    def run(self, script):
        answer = self.call(
            "Runtime.evaluate", expression=script, awaitPromise=True, returnByValue=True
        )
        if "exceptionDetails" in answer:
            raise RuntimeError(answer["exceptionDetails"])
        return answer["result"].get("value")

    def resize(self, width, height):
        self.call(
            "Emulation.setDeviceMetricsOverride",
            width=width, height=height, deviceScaleFactor=1, mobile=False,
        )

    def set_font_size(self, pixels):
        self.call("Page.setFontSizes", fontSizes={"standard": pixels})

    def open_game(self, moves, rival="friend"):
        record = json.dumps({"seed": 1, "moves": moves, "rival": rival, "rules": "revised"})
        self.run(f"localStorage.setItem('game', {json.dumps(record)})")
        self.call("Page.reload", until="Page.loadEventFired")
        self.run("(async () => { while (!document.querySelector('#board')) "
                 "await new Promise(requestAnimationFrame) })()")


@contextlib.contextmanager
def open_tab(has_touch, flags=()):
    """A touch screen's scroll bars take no room, and a mouse's do."""
    handler = functools.partial(QuietHandler, directory=os.environ["SITE"])
    server = http.server.ThreadingHTTPServer(("127.0.0.1", 0), handler)
    threading.Thread(target=server.serve_forever, daemon=True).start()
    program = os.environ.get("CHROME_PATH") or os.environ.get("CHROME") or shutil.which("chromium")

    with server, tempfile.TemporaryDirectory(ignore_cleanup_errors=True) as profile:
        # Chromium reads its orders from file 3, answers on file 4, and ends when they're closed.
        command = [
            "sh", "-c", 'exec "$@" 3<&0 4>&1 >/dev/null 2>&1', "sh", program,
            "--headless", "--no-sandbox", "--remote-debugging-pipe", f"--user-data-dir={profile}",
            *(["--hide-scrollbars"] if has_touch else []), *flags,
        ]
        pipe = subprocess.PIPE
        with subprocess.Popen(command, stdin=pipe, stdout=pipe, bufsize=0) as chromium:
            tab = Tab(chromium, f"http://127.0.0.1:{server.server_port}/")
            tab.call("Emulation.setTouchEmulationEnabled", enabled=has_touch)
            yield tab


def windows(drawn_count):
    """Lists (font size, width, height) within README.md's limits.

    First come the windows at the edges of each layout, and then some drawn ones. A number
    on the command line asks for that many of those.
    """
    for font in (16, 20, 24):
        widths = (360, 539, 540, 650, 860, 861, 1051, 1101)
        yield from itertools.product([font], widths, (320, 500, 501, 950))

    # Small windows are where things go wrong, so they're drawn more often.
    draw = random.Random(1)
    for _ in range(int(sys.argv[1]) if sys.argv[1:] else drawn_count):
        font = draw.choice([16, draw.randint(17, 24)])
        yield font, round(360 * 6 ** draw.random()), round(320 * 4 ** draw.random() ** 2)


def check_windows(states, faults_in, drawn_count):
    """Ends the script with an error if `faults_in(tab)` finds any, with a mouse or a touch screen.

    `states` has a function for each state of the page, which puts a tab in it.
    """
    failures, count = [], 0
    for has_touch in (False, True):
        with open_tab(has_touch) as tab:
            for name, reach in states.items():
                reach(tab)
                for font, width, height in sorted(windows(drawn_count)):
                    tab.set_font_size(font)
                    tab.resize(width, height)
                    count += 1
                    if faults := faults_in(tab):
                        device = "touch" if has_touch else "mouse"
                        place = f"{width} by {height}, font {font}, {device}, {name}"
                        failures.append(f"{place}: {'; '.join(faults[:3])}")
    if failures:
        sys.exit("\n".join(failures + [f"{len(failures)} of {count} windows failed."]))
