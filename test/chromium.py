"""Serves the built site, and drives Chromium, for the scripts beside this file."""
import contextlib, fcntl, functools, http.server, itertools, json, os, shutil, signal
import subprocess, sys, tempfile, threading

CHROMIUM = os.environ.get("CHROME") or os.environ.get("CHROME_PATH") or shutil.which("chromium")


class Tab:
    """Talks to Chromium over its debugging pipes."""

    def __init__(self, commands, replies):
        self.commands, self.replies = commands, replies
        self.unread, self.ids = b"", itertools.count(1)
        self.open_another()

    def open_another(self):
        """Goes on in a new tab, and leaves any earlier one open."""
        self.session = {}
        target = self.call("Target.createTarget", url="about:blank")
        self.session = self.call("Target.attachToTarget", flatten=True, **target)

    def call(self, method, **params):
        command = {"id": next(self.ids), "method": method, "params": params, **self.session}
        self.commands.write(json.dumps(command).encode() + b"\0")
        self.commands.flush()
        while True:
            while b"\0" not in self.unread:
                self.unread += os.read(self.replies, 65536) or sys.exit("Chromium has gone")
            text, self.unread = self.unread.split(b"\0", 1)
            reply = json.loads(text)
            if reply.get("id") == command["id"]:
                assert "result" in reply and "exceptionDetails" not in reply["result"], reply
                return reply["result"]

    def run(self, code):
        reply = self.call("Runtime.evaluate", expression=code, awaitPromise=True)
        return reply["result"].get("value")

    def draw(self, frames):
        self.run(f"(async () => {{ for (let i = 0; i < {frames}; i++) await new Promise(requestAnimationFrame) }})()")

    def processor_seconds(self):
        metrics = self.call("Performance.getMetrics")["metrics"]
        return next(metric["value"] for metric in metrics if metric["name"] == "ThreadTime")


class QuietFiles(http.server.SimpleHTTPRequestHandler):
    def log_message(self, *_):
        pass


def serve_site():
    """Gives the site's origin. It also limits the whole script to ten minutes."""
    signal.signal(signal.SIGALRM, lambda *_: sys.exit("this took over ten minutes"))
    signal.alarm(600)
    files = functools.partial(QuietFiles, directory=os.environ["SITE"])
    server = http.server.ThreadingHTTPServer(("127.0.0.1", 0), files)
    threading.Thread(target=server.serve_forever, daemon=True).start()
    return f"http://127.0.0.1:{server.server_port}"


@contextlib.contextmanager
def open_browser():
    (their_in, commands), (replies, their_out) = os.pipe(), os.pipe()

    def take_pipes():
        for number, pipe in enumerate([fcntl.fcntl(end, fcntl.F_DUPFD, 10) for end in (their_in, their_out)], 3):
            os.dup2(pipe, number)

    with tempfile.TemporaryDirectory(ignore_cleanup_errors=True) as profile:
        flags = ["--headless", "--no-sandbox", "--remote-debugging-pipe", f"--user-data-dir={profile}"]
        browser = subprocess.Popen(
            [CHROMIUM, *flags], preexec_fn=take_pipes, close_fds=False, start_new_session=True, stderr=subprocess.DEVNULL
        )
        os.close(their_out)
        try:
            yield Tab(open(commands, "wb"), replies)
        finally:
            os.killpg(browser.pid, signal.SIGKILL)
            browser.wait()
