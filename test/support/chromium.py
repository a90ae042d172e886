"""Serves the built site on the loopback address, and drives Chromium over its debugging pipe."""
import base64
import functools
import http.server
import json
import os
import pathlib
import shutil
import subprocess
import tempfile
import threading
import time


class QuietHandler(http.server.SimpleHTTPRequestHandler):
    def log_message(self, *_):
        pass


class Tab:
    def __init__(self, site):
        handler = functools.partial(QuietHandler, directory=site)
        self.server = http.server.ThreadingHTTPServer(("127.0.0.1", 0), handler)
        threading.Thread(target=self.server.serve_forever, daemon=True).start()

        # Chromium reads commands from descriptor 3, and answers on 4.
        program = os.environ.get("CHROME_PATH") or shutil.which("chromium")
        self.profile = tempfile.mkdtemp()
        self.browser = subprocess.Popen(
            ["sh", "-c", 'exec "$@" 3<&0 4>&1 </dev/null >/dev/null 2>&1', "sh", program,
             "--headless", "--no-sandbox", "--disable-background-networking",
             "--remote-debugging-pipe", f"--user-data-dir={self.profile}"],
            stdin=subprocess.PIPE, stdout=subprocess.PIPE)
        self.unread, self.last_id, self.session = b"", 0, {}

    def __enter__(self):
        return self

    def __exit__(self, *_):
        self.browser.stdin.close()
        try:
            self.browser.wait(20)
        except subprocess.TimeoutExpired:
            self.browser.kill()
        self.server.shutdown()
        shutil.rmtree(self.profile, ignore_errors=True)

    def send(self, method, **params):
        self.last_id += 1
        command = {"id": self.last_id, "method": method, "params": params, **self.session}
        self.browser.stdin.write(json.dumps(command).encode() + b"\0")
        self.browser.stdin.flush()
        while True:
            while b"\0" not in self.unread:
                more = self.browser.stdout.read1()
                assert more, "Chromium has gone"
                self.unread += more
            message, self.unread = self.unread.split(b"\0", 1)
            reply = json.loads(message)
            if reply.get("id") == self.last_id:
                assert "result" in reply, reply
                return reply["result"]

    def open(self, design):
        """Opens a design's link, in a browser context that has nothing saved."""
        self.session = {}
        link = base64.urlsafe_b64encode(json.dumps(design).encode()).decode().rstrip("=")
        context = self.send("Target.createBrowserContext", disposeOnDetach=True)
        self.downloads = tempfile.mkdtemp(dir=self.profile)
        self.send("Browser.setDownloadBehavior", behavior="allow", downloadPath=self.downloads, **context)
        url = f"http://127.0.0.1:{self.server.server_port}/#{link}"
        target = self.send("Target.createTarget", url=url, **context)
        self.session = self.send("Target.attachToTarget", flatten=True, **target)
        self.wait_for("document.querySelector('.board') && !location.hash")

    def wait_for(self, expression):
        """Returns the expression's value, once that's truthy."""
        deadline = time.monotonic() + 60
        while time.monotonic() < deadline:
            reply = self.send("Runtime.evaluate", expression=expression, returnByValue=True)
            if "exceptionDetails" not in reply and reply["result"].get("value"):
                return reply["result"]["value"]
            time.sleep(0.05)
        raise AssertionError(f"this never came true: {expression}")

    def click(self, label):
        self.wait_for(f"""[...document.querySelectorAll('button:enabled')]
            .find(button => (button.ariaLabel ?? button.textContent) == {json.dumps(label)})
            .click() ?? true""")

    def downloaded(self, name):
        path = pathlib.Path(self.downloads, name)
        deadline = time.monotonic() + 60
        while not (path.exists() and path.stat().st_size):
            assert time.monotonic() < deadline, f"{name} never came"
            time.sleep(0.05)
        return path.read_text()

    def print(self, is_plain=False):
        """Unless it's plain, this asks for backgrounds, headers and footers, as a crafter might."""
        extras = {"printBackground": not is_plain, "displayHeaderFooter": not is_plain}
        return base64.b64decode(self.send("Page.printToPDF", preferCSSPageSize=True, **extras)["data"])
