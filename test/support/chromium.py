"""Shows the built page in Chromium, with display settings that test_tabs can't turn on."""
import contextlib, functools, http.server, json, os, shutil, subprocess, tempfile, threading, time

# Given a PNG, this returns its colors, the commonest first.
COLORS_OF = """async png => {
  const image = await createImageBitmap(new Blob([Uint8Array.from(atob(png), c => c.charCodeAt(0))]))
  const canvas = new OffscreenCanvas(image.width, image.height).getContext('2d')
  canvas.drawImage(image, 0, 0)
  const bytes = canvas.getImageData(0, 0, image.width, image.height).data, counts = new Map()
  for (let at = 0; at < bytes.length; at += 4) {
    const color = `[${bytes.slice(at, at + 3)}]`
    counts.set(color, (counts.get(color) ?? 0) + 1)
  }
  return [...counts].sort((a, b) => b[1] - a[1]).map(([color]) => JSON.parse(color))
}"""


class Site(http.server.SimpleHTTPRequestHandler):
    def log_message(self, *_):
        pass


class Tab:
    def __init__(self, browser, address):
        self.browser, self.address = browser, address
        self.unread, self.last_id, self.session = b"", 0, None
        target = self.send("Target.createTarget", url="about:blank")
        self.session = self.send("Target.attachToTarget", flatten=True, **target)["sessionId"]
        self.resize(1280, 1100)

    def send(self, method, **params):
        self.last_id += 1
        message = {"id": self.last_id, "method": method, "params": params}
        if self.session:
            message["sessionId"] = self.session
        self.browser.stdin.write(json.dumps(message).encode() + b"\0")
        self.browser.stdin.flush()
        while True:
            while b"\0" not in self.unread:
                more = self.browser.stdout.read1()
                assert more, "Chromium has stopped"
                self.unread += more
            text, self.unread = self.unread.split(b"\0", 1)
            reply = json.loads(text)
            if reply.get("id") == self.last_id:
                assert "error" not in reply, reply
                return reply["result"]

    def call(self, function, *arguments):
        source = f"({function})(...{json.dumps(arguments)})"
        reply = self.send("Runtime.evaluate", expression=source, awaitPromise=True, returnByValue=True)
        assert "exceptionDetails" not in reply, reply
        return reply["result"].get("value")

    def wait_until(self, function, *arguments):
        deadline = time.monotonic() + 30
        while not self.call(function, *arguments):
            assert time.monotonic() < deadline, f"it never came true: {function} {arguments}"
            time.sleep(0.02)

    def resize(self, width, height):
        self.send("Emulation.setDeviceMetricsOverride", width=width, height=height, deviceScaleFactor=1, mobile=False)

    def set_media(self, features):
        self.send("Emulation.setEmulatedMedia", features=[{"name": k, "value": v} for k, v in features.items()])

    def open_save(self, save):
        self.send("Page.navigate", url=f"{self.address}/licenses.txt")
        self.wait_until("() => location.pathname == '/licenses.txt'")
        self.call("text => localStorage.setItem('bowerbird', text)", json.dumps(save))
        self.send("Page.navigate", url=self.address)
        self.wait_until("() => !!document.querySelector('.day')")

    def click(self, label):
        self.wait_until("""label => {
          const button = [...document.querySelectorAll('button')].find(it => (it.title || it.innerText) == label)
          button?.click()
          return !!button
        }""", label)

    def texts(self, selector):
        return self.call("css => [...document.querySelectorAll(css)].map(it => it.innerText)", selector)

    def attributes(self, selector, name):
        return self.call("(css, name) => [...document.querySelectorAll(css)].map(it => it.getAttribute(name))", selector, name)

    def boxes(self, selector):
        return self.call("css => [...document.querySelectorAll(css)].map(it => it.getBoundingClientRect().toJSON())", selector)

    def picture(self, box):
        self.call("() => document.getAnimations().forEach(it => it instanceof CSSTransition && it.finish())")
        clip = {side: round(box[side]) for side in ["x", "y", "width", "height"]}
        return self.send("Page.captureScreenshot", clip={**clip, "scale": 1})["data"]

    def colors(self, box):
        return self.call(COLORS_OF, self.picture(box))


@contextlib.contextmanager
def open_tab():
    program = os.environ.get("CHROME_PATH") or os.environ.get("CHROME") or shutil.which("chromium")
    assert program, "Chromium isn't on PATH, and CHROME_PATH isn't set"
    server = http.server.ThreadingHTTPServer(("127.0.0.1", 0), functools.partial(Site, directory=os.environ["SITE"]))
    threading.Thread(target=server.serve_forever, daemon=True).start()
    with tempfile.TemporaryDirectory(ignore_cleanup_errors=True) as profile:
        # It reads commands from descriptor 3 and answers on 4. As root, it can't use its sandbox.
        command = ["sh", "-c", 'exec "$@" 3<&0 4>&1 >/dev/null 2>&1', "sh", program, "--headless"]
        command += ["--remote-debugging-pipe", "--disable-background-networking", f"--user-data-dir={profile}"]
        command += ["--no-sandbox"] if os.geteuid() == 0 else []
        with subprocess.Popen(command, stdin=subprocess.PIPE, stdout=subprocess.PIPE) as browser:
            try:
                yield Tab(browser, f"http://127.0.0.1:{server.server_port}")
            finally:
                browser.terminate()
