#!/usr/bin/env python3
"""Checks that the open page of the book adds little to the cost of each frame of the swing.

It goes by Chromium's own processor time, which a busy machine disturbs less than a frame rate.
With --rates, it prints the frame rates with the processor slowed six times instead.
"""
import contextlib, fcntl, functools, http.server, itertools, json, os, shutil, signal
import statistics, subprocess, sys, tempfile, threading, time

# A frame may cost this many times what it does with the three-wrap page open.
MOST_RATIO = 1.8

CHROMIUM = os.environ.get("CHROME") or os.environ.get("CHROME_PATH") or shutil.which("chromium")


class Tab:
    """Talks to Chromium over its debugging pipes."""

    def __init__(self, commands, replies):
        self.commands, self.replies = commands, replies
        self.unread, self.ids, self.session = b"", itertools.count(1), {}
        target = self.call("Target.createTarget", url="about:blank")
        self.session = self.call("Target.attachToTarget", flatten=True, **target)

    def call(self, method, **params):
        command = {"id": next(self.ids), "method": method, "params": params, **self.session}
        self.commands.write(json.dumps(command).encode() + b"\0")
        self.commands.flush()
        while True:
            while b"\0" not in self.unread:
                self.unread += os.read(self.replies, 65536) or sys.exit("Chromium has gone")
            text, self.unread = self.unread.split(b"\0", 1)
            reply = json.loads(text)
            if reply.get("id") == command["id"]:
                assert "result" in reply and "exceptionDetails" not in reply["result"], reply
                return reply["result"]

    def run(self, code):
        reply = self.call("Runtime.evaluate", expression=code, awaitPromise=True)
        return reply["result"].get("value")

    def draw(self, frames):
        self.run(f"(async () => {{ for (let i = 0; i < {frames}; i++) await new Promise(requestAnimationFrame) }})()")

    def processor_seconds(self):
        metrics = self.call("Performance.getMetrics")["metrics"]
        return next(metric["value"] for metric in metrics if metric["name"] == "ThreadTime")


class QuietFiles(http.server.SimpleHTTPRequestHandler):
    def log_message(self, *_):
        pass


def knots_of_size(size):
    return [
        {"wraps": wraps}
        for wraps in itertools.product(["left", "center", "right"], repeat=size)
        if all(a != b for a, b in zip(wraps, wraps[1:])) and "center" not in wraps[-3:-1] and wraps[-1] == "center"
    ]


@contextlib.contextmanager
def open_game(address, knots, width):
    (their_in, commands), (replies, their_out) = os.pipe(), os.pipe()

    def take_pipes():
        for number, pipe in enumerate([fcntl.fcntl(end, fcntl.F_DUPFD, 10) for end in (their_in, their_out)], 3):
            os.dup2(pipe, number)

    with tempfile.TemporaryDirectory(ignore_cleanup_errors=True) as profile:
        flags = ["--headless", "--no-sandbox", "--remote-debugging-pipe", f"--user-data-dir={profile}"]
        browser = subprocess.Popen(
            [CHROMIUM, *flags], preexec_fn=take_pipes, close_fds=False, start_new_session=True, stderr=subprocess.DEVNULL
        )
        os.close(their_out)
        try:
            tab = Tab(open(commands, "wb"), replies)
            tab.call("Emulation.setDeviceMetricsOverride", width=width, height=800, deviceScaleFactor=1, mobile=False)
            tab.call("Page.enable")
            tab.call("Page.addScriptToEvaluateOnNewDocument", source=f"localStorage.collection = JSON.stringify({json.dumps({'knots': knots})})")
            tab.call("Page.navigate", url=address)
            while not tab.run("document.querySelector('.tiles') !== null"):
                time.sleep(0.1)
            tab.call("Performance.enable")
            yield tab
        finally:
            os.killpg(browser.pid, signal.SIGKILL)
            browser.wait()


def turn_to(tab, size):
    tab.run(f"document.querySelectorAll('[role=tab]')[{size - 3}].click(); scrollTo(0, 0)")
    tab.draw(10)
    assert tab.run("document.querySelectorAll('.tile').length") == len(knots_of_size(size))


def frame_cost(tab, size):
    turn_to(tab, size)
    before = tab.processor_seconds()
    tab.draw(20)
    return tab.processor_seconds() - before


def slowed_rate(tab, size):
    turn_to(tab, size)
    tab.call("Emulation.setCPUThrottlingRate", rate=6)
    before = time.monotonic()
    tab.draw(60)
    rate = 60 / (time.monotonic() - before)
    tab.call("Emulation.setCPUThrottlingRate", rate=1)
    return rate


def main():
    signal.signal(signal.SIGALRM, lambda *_: sys.exit("this took over ten minutes"))
    signal.alarm(600)
    files = functools.partial(QuietFiles, directory=os.environ["SITE"])
    server = http.server.ThreadingHTTPServer(("127.0.0.1", 0), files)
    threading.Thread(target=server.serve_forever, daemon=True).start()

    shorter = [knot for size in range(3, 9) for knot in knots_of_size(size)]
    is_smooth = True
    for width, found in itertools.product([1280, 390], [1, 128]):
        with open_game(f"http://127.0.0.1:{server.server_port}/", shorter + knots_of_size(9)[:found], width) as tab:
            title = f"{width} px wide, {found} of 128 found:"
            if "--rates" in sys.argv:
                rounds = [(slowed_rate(tab, 3), slowed_rate(tab, 9)) for _ in range(5)]
                three, nine = map(statistics.median, zip(*rounds))
                print(title, f"{three:.1f} frames a second at three wraps, and {nine:.1f} at nine")
            else:
                ratio = statistics.median(frame_cost(tab, 9) / frame_cost(tab, 3) for _ in range(5))
                print(title, f"a frame costs {ratio:.2f} times as much at nine wraps as at three")
                is_smooth = is_smooth and ratio <= MOST_RATIO
    sys.exit(0 if is_smooth else f"The most that's allowed is {MOST_RATIO}.")


main()
