"""Plays the built site in Chromium, for what a page test can't do to a browser."""
import contextlib
import fcntl
import functools
import http.server
import json
import os
import shutil
import signal
import subprocess
import tempfile
import threading
import time

# The canvas is sized once the page's script is running.
IS_DRAWN = "document.querySelector('canvas')?.height > 150"
IS_READY = f"{IS_DRAWN} && document.querySelector('.send:enabled') != null"
IS_FLYING = "document.querySelector('.send').innerText.includes('Hurry it along')"

KEYS = {
    "space": {"key": " ", "code": "Space", "windowsVirtualKeyCode": 32, "text": " "},
    "shift": {"key": "Shift", "code": "ShiftLeft", "windowsVirtualKeyCode": 16},
    "tab": {"key": "Tab", "code": "Tab", "windowsVirtualKeyCode": 9},
    "right": {"key": "ArrowRight", "code": "ArrowRight", "windowsVirtualKeyCode": 39},
}
WITH_META, WITH_SHIFT = 4, 8

# What a kill took comes back from IndexedDB. This holds that up until `Game.wake_the_disk`.
SLOW_DISK = """{
  const awake = new Promise(wake => window.wakeTheDisk = wake), open = IDBFactory.prototype.open
  IDBFactory.prototype.open = function (...given) {
    const request = open.apply(this, given)
    request.addEventListener('success', event => {
      event.stopImmediatePropagation()
      awake.then(() => request.dispatchEvent(new Event('success')))
    }, {once: true})
    return request
  }
}"""


class QuietHandler(http.server.SimpleHTTPRequestHandler):
    def log_message(self, *_):
        pass


def serve_site():
    """Serves the site until the script ends, and returns its address."""
    handler = functools.partial(QuietHandler, directory=os.environ["SITE"])
    server = http.server.ThreadingHTTPServer(("127.0.0.1", 0), handler)
    threading.Thread(target=server.serve_forever, daemon=True).start()
    return f"http://127.0.0.1:{server.server_port}/"


@contextlib.contextmanager
def killed_after(address, play):
    """Calls `play`, and kills the browser two seconds later. Gives a function that opens it again,
    each time just as the kill left it."""
    with tempfile.TemporaryDirectory(ignore_cleanup_errors=True) as folder:
        with Game(address, profile=f"{folder}/killed") as game:
            play(game)
            time.sleep(2)

        def reopen(at=address, first=""):
            profile = tempfile.mkdtemp(dir=folder)
            shutil.copytree(f"{folder}/killed", profile, symlinks=True, dirs_exist_ok=True,
                            ignore=shutil.ignore_patterns("Singleton*"))
            return Game(at, first, profile=profile)

        yield reopen


class Game:
    """A browser with the game open. It's killed, with no warning, when the `with` ends.

    `first` is a script to run ahead of the page's own. With one, the page may still be opening.
    The browser starts with nothing saved, unless it's given the folder of a `profile`.
    """

    def __init__(self, address, first="", profile=None, preferences=None):
        self.address, self.first = address, first
        self.profile, self.preferences = profile, preferences
        self.calls, self.unread, self.session = 0, b"", None

    def __enter__(self):
        self.scratch = tempfile.TemporaryDirectory(ignore_cleanup_errors=True)
        profile = self.profile or self.scratch.name
        if self.preferences:
            os.makedirs(f"{profile}/Default", exist_ok=True)
            with open(f"{profile}/Default/Preferences", "w") as file:
                json.dump(self.preferences, file)

        program = os.environ.get("CHROME_PATH") or shutil.which("chromium") or "google-chrome"
        (its_input, self.commands), (self.replies, its_output) = os.pipe(), os.pipe()

        # Chromium wants these as files 3 and 4, so they're first moved out of the way.
        ends = [fcntl.fcntl(end, fcntl.F_DUPFD, 10) for end in (its_input, its_output)]
        self.process = subprocess.Popen(
            ["bash", "-c", f'exec "$@" 3<&{ends[0]} 4>&{ends[1]}', "bash", program, "--headless",
             "--no-sandbox", "--remote-debugging-pipe", f"--user-data-dir={profile}",
             "--disable-partial-raster"],  # Otherwise a rounded corner's pixels depend on its past.
            pass_fds=ends, stderr=subprocess.DEVNULL, start_new_session=True)
        for end in (its_input, its_output, *ends):
            os.close(end)

        try:
            self.open_tab(self.address, self.first)
        except BaseException:
            self.__exit__()
            raise
        return self

    def __exit__(self, *_):
        os.killpg(self.process.pid, signal.SIGKILL)
        self.process.wait()
        self.scratch.cleanup()

    def open_tab(self, address, first=""):
        """Later steps are taken in the new tab."""
        self.session = None
        tab = self.call("Target.createTarget", url="about:blank", newWindow=True)["targetId"]
        self.session = self.call("Target.attachToTarget", targetId=tab, flatten=True)["sessionId"]
        self.call("Page.enable")
        script = self.call("Page.addScriptToEvaluateOnNewDocument", source=first)
        self.call("Page.navigate", url=address)

        self.wait_for(IS_DRAWN if first else IS_READY)
        self.call("Page.removeScriptToEvaluateOnNewDocument", **script)

    @contextlib.contextmanager
    def in_new_tab(self, address):
        """Steps go back to this tab when the `with` ends, and the new one stays open."""
        this_tab = self.session
        self.open_tab(address)
        yield
        self.session = this_tab

    def reload(self, until=IS_READY):
        self.ask("window.isStale = true; location.reload()")
        self.wait_for(f"!window.isStale && {until}")

    def set_fragment(self, fragment):
        self.ask(f"location.hash = {json.dumps(fragment)}")

    def use_touch(self):
        self.call("Emulation.setTouchEmulationEnabled", enabled=True)

    def resize(self, width, height):
        self.call("Emulation.setDeviceMetricsOverride",
                  width=width, height=height, deviceScaleFactor=1, mobile=True)
        self.wait_for(f"innerWidth == {width} && innerHeight == {height}")

    def replace_save(self, text):
        """The page must have saved already, and doesn't notice until it's reloaded."""
        key = self.ask("Object.keys(localStorage).find(key => key.endsWith('sketchbook'))")
        assert key, "nothing has been saved"
        self.ask(f"localStorage.setItem({json.dumps(key)}, {json.dumps(text)})")

    def call(self, method, **params):
        self.calls += 1
        command = {"id": self.calls, "method": method, "params": params}
        if self.session:
            command["sessionId"] = self.session
        os.write(self.commands, json.dumps(command).encode() + b"\0")
        while True:
            while b"\0" not in self.unread:
                more = os.read(self.replies, 1 << 16)
                assert more, "Chromium has gone"
                self.unread += more
            message, self.unread = self.unread.split(b"\0", 1)
            reply = json.loads(message)
            if reply.get("id") == self.calls:
                return reply.get("result", {})

    def ask(self, script):
        reply = self.call("Runtime.evaluate", expression=script, returnByValue=True)
        return reply.get("result", {}).get("value")

    def wait_for(self, condition):
        deadline = time.monotonic() + 30
        while not self.ask(condition):
            assert time.monotonic() < deadline, f"never true: {condition}\n{self.screen()}"
            time.sleep(0.1)

    def screen(self):
        return self.ask("document.body.innerText")

    def texts(self, selector):
        return self.ask(f"[...document.querySelectorAll('{selector}')].map(it => it.innerText)")

    def swatches(self):
        return self.texts(".swatches li")

    def place(self):
        """The round or the study, the aim, and the end of the address."""
        title = self.ask("document.querySelector('.round-title').firstChild.textContent")
        return (title, *self.texts(".reading"), self.ask("location.hash"))

    def is_flying(self):
        return self.ask(IS_FLYING)

    def click(self, name):
        button = f"""[...document.querySelectorAll('button')]
          .find(it => (it.ariaLabel ?? it.innerText) == {json.dumps(name)})"""
        self.wait_for(f"{button} != null")
        self.ask(f"{button}.click()")

    def key_down(self, key, modifiers=0):
        self.call("Input.dispatchKeyEvent", type="keyDown", modifiers=modifiers, **KEYS[key])

    def key_up(self, key, modifiers=0):
        self.call("Input.dispatchKeyEvent", type="keyUp", modifiers=modifiers, **KEYS[key])

    def press(self, key):
        self.key_down(key)
        self.key_up(key)

    def aim(self, sun, tilt):
        """The tilt is in tenths of a degree."""
        for name, value in [("Sun", sun), ("Tilt", tilt)]:
            self.ask(f"""{{
              const slider = document.querySelector('[aria-label={name}]')
              slider.value = {value}
              slider.dispatchEvent(new Event('input', {{bubbles: true}}))
            }}""")

    def wait_for_swatches(self, count):
        self.wait_for(f"document.querySelectorAll('.swatches li').length == {count}")

    def click_send(self):
        """This hurries a pulse that's in the air, and does nothing while the button is disabled."""
        self.ask("document.querySelector('.send').click()")

    def let_it_land(self):
        self.wait_for(f"!{IS_FLYING}")

    def send(self):
        """Sends a pulse, and waits for its swatch."""
        count = self.ask("document.querySelectorAll('.swatches li').length")
        self.click_send()
        self.wait_for_swatches(count + 1)

    def attempt(self, sun, tilt):
        self.aim(sun, tilt)
        self.send()

    def start_over(self):
        for button in ["Look at her painting", "Start a new painting", "Start over"]:
            self.click(button)

    def let_the_disk_catch_up(self):
        """A browser writes its first save within five seconds, and puts off the later ones."""
        time.sleep(7)

    def wake_the_disk(self):
        """Ends SLOW_DISK's wait, and gives the page the second that it may take."""
        self.ask("wakeTheDisk()")
        time.sleep(1)
