#!/usr/bin/env python3
"""Goes Back and Forward between two visits, in a browser that keeps their pages."""
from chromium import fresh_browser
from visitor import *


def leave_for(tab, path):
    """The browser drops a page that's left in the middle of a write, so this holds those off."""
    tab.ask("""{
      const { request } = LockManager.prototype;
      const is_back = new Promise(go_on => addEventListener("pageshow", go_on));
      navigator.locks.request("turn", () => {}).then(() => window.is_idle = true);
      LockManager.prototype.request = function (...args) {
        return is_back.then(() => request.apply(this, args));
      };
    }""")
    tab.wait_for("window.is_idle")
    visit(tab, path)


def back_and_forward_are_like_a_reload(tab):
    visit(tab, "/")
    leave_for(tab, "/?evenings=1")
    first = ["Bottle 1", "Evening 4", *BOTH_BUTTONS]

    go(tab, -1)
    assert tab.ask("is_restored")
    expect((notices(tab), table(tab)), ([], ("Evening 2", "48.0 g", False)))
    expect(shelf(tab), [["Bottle 2", "Evening 2", "On the table"], first])
    tab.ask("press('Next candle')")
    tab.wait_for("says('Evening 3')")
    wait_until_kept(tab)

    go(tab, 1)
    expect((notices(tab), table(tab)), ([], ("Evening 3", "72.0 g", False)))
    expect(shelf(tab), [["Bottle 2", "Evening 3", "On the table"], first])


def a_bottle_that_is_not_being_kept_outlasts_back(tab):
    visit(tab, "/?evenings=1")
    tab.ask("IDBObjectStore.prototype.put = () => { throw new DOMException('', 'QuotaExceededError') }")
    tab.wait_for("says('being kept')")
    leave_for(tab, "/?evenings=0")

    go(tab, -1)
    tab.wait_for("says('Use them here')")
    expect(notices(tab), ["This bottle isn't being kept", "Your bottles are open in another tab"])
    expect(figures(tab)[-1], "48.0 g")


for test in [back_and_forward_are_like_a_reload, a_bottle_that_is_not_being_kept_outlasts_back]:
    with fresh_browser() as tab:
        test(tab)
