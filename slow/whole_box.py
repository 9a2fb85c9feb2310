#!/usr/bin/env python3
"""Burns a whole box in the built page, in real time, and measures what keeping it costs.

    stet build && slow/whole_box.py [site/tmp/site]

It takes about five minutes. The GPU is drawn in software, so each pass is cut down to one pixel.
"""
import json, pathlib, statistics, sys, time

sys.path.insert(0, str(pathlib.Path(__file__).resolve().parents[1] / "test"))
from chromium import fresh_browser

# Keeping takes two goes. One ends a frame, and is timed from when that last measures the page until
# the tab asks for its turn. The other lasts from finding that it has the bottles until the file is
# made.
WATCH = """
window.seen = { bytes: 0, keeping: [], drawn_at: null, last_drawn: 0, longest_still: 0 };
let packing, measured_at, answered_at;
const measure = Element.prototype.getBoundingClientRect;
Element.prototype.getBoundingClientRect = function () {
  const box = measure.call(this);
  measured_at = performance.now();
  return box;
};
const { request, query } = LockManager.prototype;
LockManager.prototype.request = function (...args) {
  packing = performance.now() - measured_at;
  return request.apply(this, args);
};
LockManager.prototype.query = function () {
  return query.call(this).finally(() => answered_at = performance.now());
};
window.File = new Proxy(File, { construct(type, args) {
  const file = new type(...args);
  if (file.size < 100) return file;  // That's the ledger.
  seen.bytes = file.size;
  if (seen.drawn_at) seen.keeping.push([packing, performance.now() - answered_at]);
  return file;
} });
const begin = GPUCommandEncoder.prototype.beginRenderPass;
GPUCommandEncoder.prototype.beginRenderPass = function (options) {
  const now = performance.now();
  seen.drawn_at ??= now;
  seen.longest_still = Math.max(seen.longest_still, now - seen.last_drawn);
  seen.last_drawn = now;
  return begin.call(this, options);
};
"""


def measure(tab):
    tab.run_before_each_page(WATCH)
    tab.visit("/?evenings=0")
    for evening in range(1, 60):
        tab.wait_for(f"says('Evening {evening}')")
        tab.ask("press('Next candle')")
    tab.wait_for("document.querySelector('[aria-label=\"Blow out\"]').disabled")
    time.sleep(15)
    seen, figures = tab.ask("seen"), tab.ask("document.querySelector('dl').innerText")
    is_back = f"seen.drawn_at && document.querySelector('dl').innerText == {json.dumps(figures)}"

    tab.ask("seen.drawn_at = null; location.reload()")
    time.sleep(0.3)
    tab.wait_for(is_back)
    reloading = tab.ask("seen.drawn_at")

    time.sleep(3)
    tab.ask("seen.longest_still = 0; press('Turn left'); press('New bottle')")
    tab.wait_for("says('Evening 1')")
    leaving = tab.ask("seen.longest_still")
    tab.ask("press('Shelf')")
    tab.wait_for("says('Evening 60')")
    start = time.monotonic()
    tab.ask("press('Put on the table')")
    tab.wait_for(is_back)
    fetching = (time.monotonic() - start) * 1000

    print(f"A whole box takes {seen['bytes'] / 1e6:.1f} MB.")
    print(f"It comes back in {reloading:.0f} ms after a reload, and {fetching:.0f} ms from the shelf.")
    for go, times in zip(["Packing it", "Making its file"], zip(*seen["keeping"])):
        print(f"{go} took {statistics.median(times[-15:]):.0f} ms near the end of the box,",
              f"and {max(times):.0f} ms at most.")
    print(f"Keeping it and starting another held the picture for {leaving:.0f} ms.")
    assert seen["bytes"] <= 10e6 and max(reloading, fetching) < 3000
    assert max(map(max, seen["keeping"])) < 100


with fresh_browser(*sys.argv[1:]) as tab:
    measure(tab)
