"""Drives the built site in a real Chromium, for what a page test can't do."""
import contextlib, functools, http.server, json, os, shutil, signal, subprocess, sys, tempfile
import threading, time


class QuietHandler(http.server.SimpleHTTPRequestHandler):
    def log_message(self, *_):
        pass


@contextlib.contextmanager
def served_site():
    """Gives the site's address, and a folder for the browser to keep its data in."""
    handler = functools.partial(QuietHandler, directory=os.environ["SITE"])
    with http.server.ThreadingHTTPServer(("127.0.0.1", 0), handler) as server:
        threading.Thread(target=server.serve_forever, daemon=True).start()
        with tempfile.TemporaryDirectory(ignore_cleanup_errors=True) as profile:
            yield f"http://127.0.0.1:{server.server_port}/", profile
        server.shutdown()


@contextlib.contextmanager
def open_page(address, profile, first="", slowed=1):
    """Starts the browser and opens the page. At the end, the browser is killed without warning."""
    program = os.environ.get("CHROME_PATH") or shutil.which("chromium")
    if not program:
        sys.exit("Put Chromium on PATH, or set CHROME_PATH.")

    flags = ["--headless", "--remote-debugging-pipe", "--disable-background-networking",
             "--window-size=1280,940", f"--user-data-dir={profile}"]
    if os.geteuid() == 0:
        flags.append("--no-sandbox")

    # Chromium reads commands from descriptor 3, and replies on 4.
    browser = subprocess.Popen(
        ["sh", "-c", 'exec "$@" 3<&0 4>&1 </dev/null >/dev/null 2>&1', "sh", program, *flags],
        stdin=subprocess.PIPE, stdout=subprocess.PIPE, bufsize=0, start_new_session=True)
    try:
        page = Page(browser)
        page.call("Emulation.setCPUThrottlingRate", rate=slowed)
        page.visit(address, first)
        yield page
    finally:
        os.killpg(browser.pid, signal.SIGKILL)
        browser.wait()


class Page:
    def __init__(self, browser):
        self.browser, self.unread, self.last_id, self.session = browser, b"", 0, {}
        target = self.call("Target.createTarget", url="about:blank")
        self.session = self.call("Target.attachToTarget", flatten=True, **target)
        self.call("Page.enable")

    def visit(self, address, first=""):
        """Loads the page. The script `first` runs before any of its own."""
        added = self.call("Page.addScriptToEvaluateOnNewDocument", source=first)
        self.call("Page.navigate", url=address)
        self.expect("document.querySelectorAll('.meter').length", 1)
        self.call("Page.removeScriptToEvaluateOnNewDocument", **added)

    def call(self, method, **params):
        self.last_id += 1
        command = {"id": self.last_id, "method": method, "params": params, **self.session}
        self.browser.stdin.write(json.dumps(command).encode() + b"\0")
        while True:
            while b"\0" not in self.unread:
                self.unread += self.browser.stdout.read(65536) or sys.exit("Chromium stopped.")
            message, self.unread = self.unread.split(b"\0", 1)
            reply = json.loads(message)
            if reply.get("id") == self.last_id:
                return reply["result"]

    def evaluate(self, script):
        reply = self.call("Runtime.evaluate", expression=script, returnByValue=True,
                          awaitPromise=True)
        return reply["result"].get("value")

    def expect(self, script, wanted):
        deadline = time.monotonic() + 30
        while (found := self.evaluate(script)) != wanted:
            if time.monotonic() > deadline:
                sys.exit(f"{script} is {found!r}, and should be {wanted!r}.")
            time.sleep(0.1)

    def set_theme(self, scheme, forced="none"):
        """Also turns off the animations, so that nothing is caught on its way."""
        self.call("Emulation.setEmulatedMedia", features=[
            {"name": "prefers-color-scheme", "value": scheme},
            {"name": "forced-colors", "value": forced},
            {"name": "prefers-reduced-motion", "value": "reduce"}])

    def press(self, key, modifiers=0):
        # The browser goes by these numbers to move the focus, close a dialog or press a button.
        code = {"Tab": 9, "Escape": 27, " ": 32}.get(key, 0)
        for kind in ["keyDown", "keyUp"]:
            self.call("Input.dispatchKeyEvent", type=kind, key=key, modifiers=modifiers,
                      windowsVirtualKeyCode=code)

    def click_at(self, x, y):
        for kind in ["mouseMoved", "mousePressed", "mouseReleased"]:
            self.call("Input.dispatchMouseEvent", type=kind, x=x, y=y, clickCount=1,
                      button="none" if kind == "mouseMoved" else "left")

    def tap_at(self, x, y):
        self.call("Input.dispatchTouchEvent", type="touchStart", touchPoints=[{"x": x, "y": y}])
        self.call("Input.dispatchTouchEvent", type="touchEnd", touchPoints=[])

    def click(self, label):
        self.evaluate(f"{button(label)}.click()")


def button(label):
    """A script that finds the button with this label."""
    return f"""[...document.querySelectorAll('button')]
      .find(button => (button.ariaLabel ?? button.textContent) == {json.dumps(label)})"""
