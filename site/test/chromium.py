"""Drives the built page in Chromium, for what a Stet page test can't set or see."""
import base64
import contextlib
import fcntl
import functools
import http.server
import json
import os
import shutil
import subprocess
import tempfile
import threading
import zlib


class Tab:
    def __init__(self, requests, replies, address):
        self.requests, self.replies, self.address = requests, replies, address
        self.unread, self.last_id, self.session = b"", 0, {}
        target = self.send("Target.createTarget", url="about:blank")
        self.session = self.send("Target.attachToTarget", **target, flatten=True)
        self.send("Page.enable")

    def receive(self, is_wanted):
        while True:
            while b"\0" not in self.unread:
                more = os.read(self.replies, 1 << 16)
                assert more, "Chromium has stopped"
                self.unread += more
            text, self.unread = self.unread.split(b"\0", 1)
            if is_wanted(message := json.loads(text)):
                return message

    def send(self, method, **params):
        self.last_id += 1
        request = {"id": self.last_id, "method": method, "params": params, **self.session}
        os.write(self.requests, json.dumps(request).encode() + b"\0")
        reply = self.receive(lambda message: message.get("id") == self.last_id)
        assert "error" not in reply, reply
        return reply["result"]

    def run(self, script):
        answer = self.send("Runtime.evaluate", expression=script, awaitPromise=True, returnByValue=True)
        assert "exceptionDetails" not in answer, (script, answer)
        return answer["result"].get("value")

    def wait_until(self, condition):
        """Also waits until the sky has been drawn afresh."""
        self.run(f"""(async () => {{
            const deadline = Date.now() + 60000;
            do {{
                if (Date.now() > deadline) throw new Error("timed out");
                await new Promise(requestAnimationFrame);
            }} while (!({condition}));
            await new Promise(requestAnimationFrame);
        }})()""")

    def open(self, width, height, media=None):
        """With reduced motion the page starts paused at day 144, and its camera doesn't ease."""
        media = {"prefers-reduced-motion": "reduce", **(media or {})}
        self.send("Emulation.setEmulatedMedia", features=[{"name": n, "value": v} for n, v in media.items()])
        self.send("Emulation.setDeviceMetricsOverride", width=width, height=height, deviceScaleFactor=1, mobile=False)
        self.send("Page.navigate", url=self.address)
        self.receive(lambda message: message.get("method") == "Page.loadEventFired")
        self.wait_until("document.querySelector('#sky')")

    def click(self, *labels):
        for label in labels:
            self.run(f"""[...document.querySelectorAll("button")]
                .find(button => (button.ariaLabel ?? button.textContent.trim()) == {json.dumps(label)}).click()""")
            self.wait_until("!document.querySelector('.traveling span')")

    def picture(self, **options):
        return base64.b64decode(self.send("Page.captureScreenshot", **options)["data"])

    def color_at(self, x, y):
        """However a PNG is filtered, its first pixel is stored as it is."""
        png = self.picture(clip={"x": int(x), "y": int(y), "width": 1, "height": 1, "scale": 1})
        at, packed = 8, b""
        while at < len(png):
            size = int.from_bytes(png[at:at + 4], "big")
            if png[at + 4:at + 8] == b"IDAT":
                packed += png[at + 8:at + 8 + size]
            at += size + 12
        return tuple(zlib.decompress(packed)[1:4])


class QuietHandler(http.server.SimpleHTTPRequestHandler):
    def log_message(self, *_):
        pass


@contextlib.contextmanager
def new_tab():
    handler = functools.partial(QuietHandler, directory=os.environ["SITE"])
    server = http.server.ThreadingHTTPServer(("127.0.0.1", 0), handler)
    (their_input, requests), (replies, their_output) = os.pipe(), os.pipe()

    # Chromium reads its commands from descriptor 3, and answers on 4.
    def connect():
        ends = [fcntl.fcntl(end, fcntl.F_DUPFD, 5) for end in (their_input, their_output)]
        for number, end in enumerate(ends, 3):
            os.dup2(end, number)

    with tempfile.TemporaryDirectory(ignore_cleanup_errors=True) as profile:
        program = os.environ.get("CHROME_PATH") or shutil.which("chromium") or "google-chrome"
        flags = ["--headless", "--disable-gpu", "--remote-debugging-pipe", f"--user-data-dir={profile}"]
        if os.geteuid() == 0:
            flags.append("--no-sandbox")  # Root can't have one.
        browser = subprocess.Popen([program, *flags], preexec_fn=connect, close_fds=False, stderr=subprocess.DEVNULL)
        os.close(their_output)
        threading.Thread(target=server.serve_forever, daemon=True).start()
        try:
            yield Tab(requests, replies, f"http://127.0.0.1:{server.server_port}/")
        finally:
            browser.terminate()
            browser.wait()
            server.shutdown()
