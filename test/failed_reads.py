#!/usr/bin/env python3
"""Has the browser fail to read what's kept, and checks that no sound bottle is the worse for it."""
from chromium import fresh_browser
from faults import FAULTS, fail_reads
from visitor import *


def an_unread_bottle_can_be_tried_again(tab):
    visit(tab, "/")
    noted = figures_once_cold(tab)

    def expect_unread():
        expect(notices(tab), ["Bottle 1 couldn't be read"])
        expect(table(tab), ("Evening 4", "96.0 g", True))
        expect(shelf(tab), [["Bottle 2", "Evening 4", "On the table"],
                            ["Bottle 1", "Couldn't be read", *BOTH_BUTTONS]])

    fail_reads(tab, bytes="bottle")
    reload(tab)
    expect_unread()

    fail_reads(tab, bytes="bottle")
    put_on_table(tab, 1)
    tab.wait_for("failures > 0")
    expect_unread()

    fail_reads(tab)
    put_on_table(tab, 1)
    tab.wait_for("says('Press Light')")
    expect((figures(tab), notices(tab)), (noted, []))
    expect(shelf(tab), [["Bottle 2", "Evening 4", *BOTH_BUTTONS], ["Bottle 1", "Evening 4", "On the table"]])


def any_failed_read_marks_just_its_own_bottle_and_loses_nothing(tab):
    # Only the ledger knows that Bottle 1 is on the table, and that there has been a Bottle 3.
    for evenings in [1, 2, 0]:
        visit(tab, f"/?evenings={evenings}")
    put_on_table(tab, 1)
    tab.wait_for("says('48.0 g')")
    throw_away(tab, 3)
    tab.wait_for("kept_last == 'bottle/1'")

    named = 3
    for step, keys in [("bytes", "ledger"), ("file", "bottle/2"), ("bytes", "bottle/2"),
                       ("file", "bottle/1"), ("bytes", "ledger|bottle/1|bottle/2")]:
        fail_reads(tab, **{step: keys})
        reload(tab)
        second = ["Bottle 2", "Couldn't be read" if "bottle/2" in keys else "Evening 3", *BOTH_BUTTONS]
        if "bottle/1" in keys:
            named += 1
            expect(notices(tab), ["Bottle 1 couldn't be read"])
            expect(shelf(tab), [[f"Bottle {named}", "Evening 4", "On the table"], second,
                                ["Bottle 1", "Couldn't be read", *BOTH_BUTTONS]])
        else:
            expect((notices(tab), shelf(tab)), ([], [second, ["Bottle 1", "Evening 2", "On the table"]]))
        assert tab.ask("failures > 0")

        fail_reads(tab)
        for number, all_wax in [(2, "72.0 g"), (1, "48.0 g")]:
            put_on_table(tab, number)
            tab.wait_for(f"says('{all_wax}') && kept_last == 'bottle/{number}'")
            expect(notices(tab), [])
        if "bottle/1" in keys:
            throw_away(tab, named)


for test in [an_unread_bottle_can_be_tried_again,
             any_failed_read_marks_just_its_own_bottle_and_loses_nothing]:
    with fresh_browser() as tab:
        tab.run_before_each_page(FAULTS)
        test(tab)
