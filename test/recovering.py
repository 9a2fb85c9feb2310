#!/usr/bin/env python3
"""Checks that a notice of a failed read goes, once its bottle is thrown away or the browser works."""
from chromium import fresh_browser
from faults import FAULTS, fail_reads
from visitor import *

# `tries_taken` is how many more times the page tries to keep its bottle, before its notice goes.
COUNT_TRIES = """{
  const { request } = LockManager.prototype;
  let tries = 0;
  LockManager.prototype.request = function (name, ...rest) {
    if (name == "turn") tries++;
    return request.call(this, name, ...rest);
  };
  const look = () => { if (!says("being kept")) window.tries_taken ??= tries };
  new MutationObserver(look).observe(document.body, { childList: true, subtree: true });
  look();
}"""


def an_unread_bottle_can_be_thrown_away(tab):
    visit(tab, "/")
    fail_reads(tab, bytes="bottle")
    reload(tab)
    expect(notices(tab), ["Bottle 1 couldn't be read"])
    second = ["Bottle 2", "Evening 4", "On the table"]

    ask_to_throw_away(tab, 1)
    tab.ask("press('Cancel')")
    tab.wait_for("!says('Throw it away')")
    close_shelf(tab)
    expect(notices(tab), ["Bottle 1 couldn't be read"])
    expect(shelf(tab), [second, ["Bottle 1", "Couldn't be read", *BOTH_BUTTONS]])

    throw_away(tab, 1)
    expect((notices(tab), shelf(tab)), ([], [second]))
    tab.ask("press('New bottle')")
    tab.wait_for("kept_last == 'bottle/3'")
    expect([entry[0] for entry in shelf(tab)], ["Bottle 3", "Bottle 2"])


def the_shelf_comes_back_once_the_ledger_is_found(tab):
    visit(tab, "/?evenings=1")
    noted = figures_once_cold(tab)
    fail_reads(tab, file="ledger")
    reload(tab)
    expect((table(tab), notices(tab)), (("Evening 4", "96.0 g", True), ["This bottle isn't being kept"]))
    open_shelf(tab)
    expect(texts(tab, ".shelf :is(li, .empty)"), ["No bottle has been kept yet."])
    close_shelf(tab)

    # The page tries every five seconds. This counts tries, since a busy machine may be slow.
    fail_reads(tab)
    tab.ask(COUNT_TRIES)
    tab.wait_for("!says('being kept')")
    assert tab.ask("tries_taken <= 1")
    expect(shelf(tab), [["Bottle 2", "Evening 4", "On the table"], ["Bottle 1", "Evening 2", *BOTH_BUTTONS]])

    put_on_table(tab, 1)
    tab.wait_for("says('Press Light')")
    expect((figures(tab), notices(tab)), (noted, []))


for test in [an_unread_bottle_can_be_thrown_away, the_shelf_comes_back_once_the_ledger_is_found]:
    with fresh_browser() as tab:
        tab.run_before_each_page(FAULTS)
        test(tab)
