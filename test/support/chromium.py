"""Opens the built site in Chromium, and talks to it by the DevTools protocol."""
import contextlib
import functools
import http.server
import json
import os
import shutil
import subprocess
import tempfile
import threading


class Tab:
    def __init__(self, browser, address):
        self.browser, self.address = browser, address
        self.last_id, self.session = 0, {}
        target = self.send("Target.createTarget", url="about:blank")
        self.session = self.send("Target.attachToTarget", flatten=True, **target)

    def send(self, method, **params):
        self.last_id += 1
        request = {"id": self.last_id, "method": method, "params": params, **self.session}
        self.browser.stdin.write(json.dumps(request).encode() + b"\0")
        self.browser.stdin.flush()
        while (reply := self.receive()).get("id") != self.last_id:
            pass
        if "error" in reply:
            raise RuntimeError(f"{method}: {reply['error']}")
        return reply["result"]

    def receive(self):
        """Each message ends with a zero byte."""
        message = bytearray()
        while not message.endswith(b"\0"):
            waiting = self.browser.stdout.peek()
            if not waiting:
                raise RuntimeError("Chromium has stopped")
            message += self.browser.stdout.read(waiting.find(b"\0") + 1 or len(waiting))
        return json.loads(message[:-1])

    def evaluate(self, code):
        reply = self.send("Runtime.evaluate", expression=code, awaitPromise=True, returnByValue=True)
        if "exceptionDetails" in reply:
            raise RuntimeError(reply["result"]["description"])
        return reply["result"].get("value")

    def call(self, function, *arguments):
        return self.evaluate(f"{function}(...{json.dumps(arguments)})")


class QuietFiles(http.server.SimpleHTTPRequestHandler):
    def log_message(self, *_):
        pass


def command(profile):
    names = [os.getenv("CHROME"), os.getenv("CHROME_PATH"), "chromium", "google-chrome"]
    program = next((name for name in names if name and shutil.which(name)), None)
    if not program:
        raise RuntimeError("Chromium isn't on PATH")
    flags = ["--headless", "--mute-audio", "--disable-background-networking",
             "--remote-debugging-pipe", f"--user-data-dir={profile}"]
    # Without these, a picture may be half drawn, or rounded differently from the last.
    flags += ["--run-all-compositor-stages-before-draw", "--disable-partial-raster"]
    if os.getenv("STET_NO_BROWSER_SANDBOX") == "1":
        flags.append("--no-sandbox")
    # Chromium wants its pipes as files 3 and 4.
    return ["sh", "-c", 'exec "$@" 3<&0 4>&1 >/dev/null 2>&1', "sh", program, *flags]


@contextlib.contextmanager
def open_tab():
    files = functools.partial(QuietFiles, directory=os.environ["SITE"])
    with (
        http.server.ThreadingHTTPServer(("127.0.0.1", 0), files) as server,
        tempfile.TemporaryDirectory(ignore_cleanup_errors=True) as profile,
        subprocess.Popen(command(profile), stdin=subprocess.PIPE, stdout=subprocess.PIPE) as browser,
    ):
        threading.Thread(target=server.serve_forever, daemon=True).start()
        try:
            yield Tab(browser, "http://{}:{}/".format(*server.server_address))
        finally:
            browser.terminate()
