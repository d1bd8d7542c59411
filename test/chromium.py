"""Drives one tab of a headless Chromium, to print a page on real sheets, which a scene can't do."""
import base64
import contextlib
import json
import os
import shutil
import subprocess
import time

PROGRAM = os.environ.get("CHROME_PATH") or shutil.which("chromium") or shutil.which("google-chrome")


class Tab:
    def __init__(self, process):
        self.process, self.unread, self.last_id, self.session = process, b"", 0, {}
        target = self.send("Target.createTarget", url="about:blank")["targetId"]
        self.session = self.send("Target.attachToTarget", targetId=target, flatten=True)

    def send(self, method, **params):
        self.last_id += 1
        message = {"id": self.last_id, "method": method, "params": params, **self.session}
        self.process.stdin.write(json.dumps(message).encode() + b"\0")
        self.process.stdin.flush()
        while (reply := self.receive()).get("id") != self.last_id:
            pass
        assert "error" not in reply, reply
        return reply["result"]

    def receive(self):
        while b"\0" not in self.unread:
            more = self.process.stdout.read1()
            assert more, "Chromium has stopped. See chromium.log."
            self.unread += more
        message, self.unread = self.unread.split(b"\0", 1)
        return json.loads(message)

    def evaluate(self, script):
        return self.send("Runtime.evaluate", expression=script, returnByValue=True)["result"].get("value")

    def visit(self, url, shows):
        """Returns once the page has loaded, and has an element that matches the selector `shows`."""
        self.send("Page.navigate", url=url)
        for _ in range(1200):
            is_loaded = self.evaluate(f"location.href == {url!r} && document.readyState == 'complete'")
            if is_loaded and self.evaluate(f"!!document.querySelector({shows!r})"):
                return
            time.sleep(0.05)
        raise SystemExit(f"{url} never showed {shows}.")

    def pdf(self, width, height):
        """The sheet's size is in inches, and its margins are the default."""
        return base64.b64decode(self.send("Page.printToPDF", paperWidth=width, paperHeight=height)["data"])


@contextlib.contextmanager
def open_tab():
    # Chromium reads commands from descriptor 3, and replies on 4. Its sandbox won't start as root.
    command = ["sh", "-c", 'exec "$@" 3<&0 4>&1 >chromium.log 2>&1', "sh", PROGRAM]
    command += ["--headless", "--remote-debugging-pipe", "--user-data-dir=chromium", "--no-proxy-server"]
    command += ["--no-sandbox"] * (os.geteuid() == 0)

    # It quits when its input is closed, which leaving this block does.
    with subprocess.Popen(command, stdin=subprocess.PIPE, stdout=subprocess.PIPE) as process:
        yield Tab(process)
