"""A tab in a real Chromium, on the real clock, which a scene doesn't have."""
import contextlib
import json
import os
import select
import shutil
import signal
import subprocess
import sys
import time

# Chromium reads its commands from descriptor 3, and answers on 4.
WITH_PIPES = 'exec "$@" 3<&0 4>&1 </dev/null >chromium.log 2>&1'

# The server draws a visit's first screen, which isn't ready until the page's script has replaced it.
IS_TAKEN_OVER = "document.getElementById('first-draw') == null"


class Tab:
    def __init__(self, process):
        self.process, self.unread, self.last_id, self.session = process, b"", 0, {}
        target = self.send("Target.createTarget", url="about:blank")
        self.session = self.send("Target.attachToTarget", flatten=True, **target)

    def send(self, method, **params):
        self.last_id += 1
        command = {"id": self.last_id, "method": method, "params": params, **self.session}
        self.process.stdin.write(json.dumps(command).encode() + b"\0")
        self.process.stdin.flush()
        while (message := self.receive()).get("id") != self.last_id:
            pass
        assert "error" not in message and "exceptionDetails" not in message["result"], message
        return message["result"]

    def receive(self):
        while b"\0" not in self.unread:
            if not select.select([self.process.stdout], [], [], 120)[0]:
                raise TimeoutError("the browser has hung")
            if not (more := os.read(self.process.stdout.fileno(), 1 << 16)):
                raise ConnectionError("Chromium has stopped")
            self.unread += more
        message, self.unread = self.unread.split(b"\0", 1)
        return json.loads(message)

    def run(self, script):
        reply = self.send("Runtime.evaluate", expression=script, awaitPromise=True, returnByValue=True)
        return reply["result"].get("value")

    def visit(self, address):
        self.send("Page.navigate", url=address)

    def texts(self, selector):
        return self.run(f"[...document.querySelectorAll({json.dumps(selector)})].map(it => it.innerText)")

    def seconds_to_show(self, selector, step):
        """The time from the start of `step` until a frame has been drawn that has this element."""
        start = time.monotonic()
        step()
        while not self.run(f"document.querySelector({json.dumps(selector)}) != null && {IS_TAKEN_OVER}"):
            assert time.monotonic() - start < 120, f"{selector} never came"
            time.sleep(0.01)
        self.run("new Promise(drawn => requestAnimationFrame(() => setTimeout(drawn)))")
        return time.monotonic() - start


@contextlib.contextmanager
def open_tab():
    """Skips the script if Chromium doesn't start, as play.sh does."""
    program = os.environ.get("CHROME") or shutil.which("chromium") or "google-chrome"
    flags = ["--headless", "--remote-debugging-pipe", "--no-proxy-server", "--window-size=1280,900", "--lang=en-US"]
    flags += ["--disable-background-networking", f"--user-data-dir={os.getcwd()}/profile"]
    if os.environ.get("STET_NO_BROWSER_SANDBOX") == "1":
        flags.append("--no-sandbox")
    pipes = {"stdin": subprocess.PIPE, "stdout": subprocess.PIPE}
    process = subprocess.Popen(["sh", "-c", WITH_PIPES, "sh", program, *flags], start_new_session=True, **pipes)
    try:
        try:
            tab = Tab(process)
        except ConnectionError:
            with open(os.environ["SKIP_FILE"], "w") as reason:
                reason.write("Chromium didn't start")
            sys.exit()
        yield tab
    finally:
        os.killpg(process.pid, signal.SIGKILL)
        process.wait()
