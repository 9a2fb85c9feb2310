#!/usr/bin/env python3
"""Arrives at the page by an address that has a name and password."""
from chromium import fresh_browser
from visitor import *

for path, left in [("/?evenings=1", "/"), ("//?from=menu&evenings=1#top", "//?from=menu#top")]:
    with fresh_browser() as tab:
        tab.host = "me:pw@" + tab.host
        visit(tab, path)
        expect(table(tab), ("Evening 2", "48.0 g", True))
        expect(tab.ask("location.pathname + location.search + location.hash"), left)
        for _ in range(2):
            reload(tab)
            expect(table(tab), ("Evening 2", "48.0 g", False))
            expect(shelf(tab), [["Bottle 1", "Evening 2", "On the table"]])
