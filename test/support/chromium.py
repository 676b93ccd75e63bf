"""Plays the built site in Chromium, for what a page test can't do to a browser."""
import fcntl
import functools
import http.server
import json
import os
import shutil
import signal
import subprocess
import threading
import time


class QuietHandler(http.server.SimpleHTTPRequestHandler):
    def log_message(self, *_):
        pass


def serve_site():
    """Serves the site until the script ends, and returns its address."""
    handler = functools.partial(QuietHandler, directory=os.environ["SITE"])
    server = http.server.ThreadingHTTPServer(("127.0.0.1", 0), handler)
    threading.Thread(target=server.serve_forever, daemon=True).start()
    return f"http://127.0.0.1:{server.server_port}/"


class Game:
    """A browser with the game open. It's killed, with no warning, when the `with` ends."""

    def __init__(self, address, profile):
        self.address, self.profile = address, profile
        self.calls, self.unread, self.session = 0, b"", None

    def __enter__(self):
        program = os.environ.get("CHROME_PATH") or shutil.which("chromium") or "google-chrome"
        (its_input, self.commands), (self.replies, its_output) = os.pipe(), os.pipe()

        # Chromium wants these as files 3 and 4, so they're first moved out of the way.
        ends = [fcntl.fcntl(end, fcntl.F_DUPFD, 10) for end in (its_input, its_output)]
        self.process = subprocess.Popen(
            ["bash", "-c", f'exec "$@" 3<&{ends[0]} 4>&{ends[1]}', "bash", program, "--headless",
             "--no-sandbox", "--remote-debugging-pipe", f"--user-data-dir={self.profile}"],
            pass_fds=ends, stderr=subprocess.DEVNULL, start_new_session=True)
        for end in (its_input, its_output, *ends):
            os.close(end)

        tab = self.call("Target.createTarget", url=self.address, newWindow=True)["targetId"]
        self.session = self.call("Target.attachToTarget", targetId=tab, flatten=True)["sessionId"]

        # The canvas is sized once the page's script is running.
        self.wait_for("document.querySelector('canvas')?.height > 150")
        return self

    def __exit__(self, *_):
        os.killpg(self.process.pid, signal.SIGKILL)
        self.process.wait()

    def call(self, method, **params):
        self.calls += 1
        command = {"id": self.calls, "method": method, "params": params}
        if self.session:
            command["sessionId"] = self.session
        os.write(self.commands, json.dumps(command).encode() + b"\0")
        while True:
            while b"\0" not in self.unread:
                more = os.read(self.replies, 1 << 16)
                assert more, "Chromium has gone"
                self.unread += more
            message, self.unread = self.unread.split(b"\0", 1)
            reply = json.loads(message)
            if reply.get("id") == self.calls:
                return reply.get("result", {})

    def ask(self, script):
        reply = self.call("Runtime.evaluate", expression=script, returnByValue=True)
        return reply.get("result", {}).get("value")

    def wait_for(self, condition):
        deadline = time.monotonic() + 30
        while not self.ask(condition):
            assert time.monotonic() < deadline, f"never true: {condition}\n{self.screen()}"
            time.sleep(0.1)

    def screen(self):
        return self.ask("document.body.innerText")

    def wait_for_swatches(self, count):
        self.wait_for(f"document.querySelectorAll('.swatches li').length == {count}")

    def send(self):
        """Sends a pulse, and waits for its swatch."""
        count = self.ask("document.querySelectorAll('.swatches li').length")
        self.ask("document.querySelector('.send').click()")
        self.wait_for_swatches(count + 1)
