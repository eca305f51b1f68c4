"""Drives one tab of a headless Chromium, over its debugging pipe."""
import fcntl
import json
import os
import shutil
import signal
import subprocess
import time

PATIENCE_SECONDS = 30


def find_chromium():
    names = [os.environ.get("CHROME"), os.environ.get("CHROME_PATH")]
    for name in names + ["chromium", "chromium-browser", "google-chrome"]:
        if name and shutil.which(name):
            return shutil.which(name)
    raise SystemExit("This test needs Chromium, on PATH or named by CHROME_PATH.")


class ProtocolError(Exception):
    pass


class Chromium:
    def __init__(self, profile):
        (their_input, commands), (replies, their_output) = os.pipe(), os.pipe()

        def attach_pipes():
            # Chromium reads from 3 and writes to 4, and either may now be one of these pipes.
            moved = [fcntl.fcntl(end, fcntl.F_DUPFD, 5) for end in (their_input, their_output)]
            os.dup2(moved[0], 3)
            os.dup2(moved[1], 4)

        flags = ["--headless", "--remote-debugging-pipe", "--disable-background-networking"]
        if os.geteuid() == 0:
            flags.append("--no-sandbox")  # As in `stet test`, since Chromium has none for root.
        self.process = subprocess.Popen(
            [find_chromium(), *flags, f"--user-data-dir={profile}", "about:blank"],
            preexec_fn=attach_pipes,
            close_fds=False,
            start_new_session=True,
            stdout=subprocess.DEVNULL,
            stderr=subprocess.DEVNULL,
        )
        os.close(their_input)
        os.close(their_output)
        self.commands, self.replies = open(commands, "wb", 0), open(replies, "rb", 0)
        self.unread, self.last_id, self.session = b"", 0, {}

    def __enter__(self):
        return self

    def __exit__(self, *_):
        self.commands.close()  # That tells Chromium to quit.
        try:
            self.process.wait(PATIENCE_SECONDS)
        except subprocess.TimeoutExpired:
            os.killpg(self.process.pid, signal.SIGKILL)
        self.replies.close()

    def call(self, method, **params):
        self.last_id += 1
        command = {"id": self.last_id, "method": method, "params": params, **self.session}
        self.commands.write(json.dumps(command).encode() + b"\0")
        while (reply := self.next_message()).get("id") != self.last_id:
            pass
        if "error" in reply:
            raise ProtocolError(f"{method}: {reply['error']}")
        return reply["result"]

    def next_message(self):
        while b"\0" not in self.unread:
            piece = self.replies.read(65536)
            if not piece:
                raise SystemExit("Chromium quit early.")
            self.unread += piece
        message, self.unread = self.unread.split(b"\0", 1)
        return json.loads(message)

    def visit(self, address):
        if not self.session:
            target = self.call("Target.createTarget", url="about:blank")
            self.session = self.call("Target.attachToTarget", flatten=True, **target)
        if error := self.call("Page.navigate", url=address).get("errorText"):
            raise SystemExit(f"{address} didn't open: {error}")

    def reopen(self, address):
        """Leaves the page for a blank one first, so that no later step can see the old one."""
        # The page objects to being left until its points are on disk.
        self.wait_for("dispatchEvent(new Event('beforeunload', { cancelable: true }))")
        self.visit("about:blank")
        self.wait_for("location.href", "about:blank")
        self.visit(address)

    def evaluate(self, script):
        """Returns None if the script throws, or if the tab is between pages."""
        try:
            reply = self.call("Runtime.evaluate", expression=script, awaitPromise=True)
        except ProtocolError:
            return None
        return reply["result"].get("value")

    def wait_for(self, script, expected=True):
        deadline = time.monotonic() + PATIENCE_SECONDS
        while (found := self.evaluate(script)) != expected:
            if time.monotonic() > deadline:
                shown = self.evaluate("document.body.innerText")
                raise SystemExit(f"{script}\ngave {found!r}, not {expected!r}, on:\n{shown}")
            time.sleep(0.05)

    def expect_text(self, selector, text):
        self.wait_for(f"document.querySelector({json.dumps(selector)}).textContent", text)

    def click(self, selector):
        self.wait_for(f"document.querySelector({json.dumps(selector)}).click(), true")
