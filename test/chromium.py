"""Drives the built page in Chromium, in real time, for what a Stet test's tab can't show."""
import contextlib, functools, http.server, json, os, select, subprocess, sys, tempfile, threading, time

# The GPU is drawn in software, so each pass is cut down to one pixel.
HELPERS = """{
  const begin = GPUCommandEncoder.prototype.beginRenderPass;
  GPUCommandEncoder.prototype.beginRenderPass = function (options) {
    const pass = begin.call(this, options);
    pass.setScissorRect(0, 0, 1, 1);
    return pass;
  };
  window.says = words => document.body?.innerText.includes(words) ?? false;
  window.press = (label, within = "") => [...document.querySelectorAll(within + " button")]
    .find(it => (it.ariaLabel ?? it.innerText.trim()) == label).click();

  // Keeping a bottle writes its file, and then the ledger.
  const { put } = IDBObjectStore.prototype;
  let last_key;
  IDBObjectStore.prototype.put = function (value) {
    const { key } = value;
    const kept = key == "ledger" ? last_key : null;
    this.transaction.addEventListener("complete", () => window.kept_last = kept);
    [last_key, window.written_at] = [key, performance.now()];
    return put.call(this, value);
  };

  addEventListener("pageshow", event => [window.is_left, window.is_restored] = [false, event.persisted]);
}"""

PATIENCE = 180  # In seconds. The machine may be busy with other tests.


class QuietHandler(http.server.SimpleHTTPRequestHandler):
    def log_message(self, *_):
        pass


class Tab:
    """A tab of Chromium, driven over its debugging pipe."""

    def __init__(self, profile, host):
        (its_input, self.input), (self.output, its_output) = os.pipe(), os.pipe()
        self.browser = subprocess.Popen(
            ["bash", "-c", f'exec "$@" 3<&{its_input} 4>&{its_output}', "-",
             os.environ.get("CHROME_PATH", "chromium"), "--headless", "--no-sandbox",
             "--remote-debugging-pipe", f"--user-data-dir={profile}", "--window-size=480,480",
             "--enable-unsafe-webgpu", "--use-webgpu-adapter=swiftshader",
             "--enable-features=Vulkan", "--use-vulkan=swiftshader", "--use-angle=swiftshader"],
            pass_fds=(its_input, its_output), stderr=subprocess.DEVNULL)
        os.close(its_input), os.close(its_output)
        self.host, self.unread, self.calls, self.session = host, b"", 0, {}
        target = self.call("Target.createTarget", url="about:blank")
        self.session = self.call("Target.attachToTarget", **target, flatten=True)
        self.call("Page.enable")
        self.run_before_each_page(HELPERS)

    def call(self, method, **params):
        self.calls += 1
        request = {"id": self.calls, "method": method, "params": params, **self.session}
        os.write(self.input, json.dumps(request).encode() + b"\0")
        while True:
            while b"\0" not in self.unread:
                assert select.select([self.output], [], [], PATIENCE)[0], ("no answer", request)
                self.unread += os.read(self.output, 1 << 16) or sys.exit("Chromium has gone")
            text, self.unread = self.unread.split(b"\0", 1)
            if (reply := json.loads(text)).get("id") == self.calls:
                return reply.get("result", {})

    def run_before_each_page(self, code):
        self.call("Page.addScriptToEvaluateOnNewDocument", source=code)

    def visit(self, path):
        self.call("Page.navigate", url=f"http://{self.host}{path}")

    def ask(self, code):
        reply = self.call("Runtime.evaluate", expression=code, returnByValue=True)
        return reply.get("result", {}).get("value")

    def wait_for(self, code):
        deadline = time.monotonic() + PATIENCE
        while not self.ask(code):
            assert time.monotonic() < deadline, (code, self.ask("document.body.innerText"))
            time.sleep(0.02)


@contextlib.contextmanager
def fresh_browser(site=os.environ.get("SITE", "site/tmp/site")):
    """Serves the built site, and gives a blank tab in a browser that has never seen it."""
    handler = functools.partial(QuietHandler, directory=site)
    with (http.server.ThreadingHTTPServer(("127.0.0.1", 0), handler) as server,
          tempfile.TemporaryDirectory(ignore_cleanup_errors=True) as profile):
        threading.Thread(target=server.serve_forever, daemon=True).start()
        tab = Tab(profile, f"127.0.0.1:{server.server_port}")
        try:
            yield tab
        finally:
            tab.browser.terminate()
            tab.browser.wait()
            server.shutdown()
