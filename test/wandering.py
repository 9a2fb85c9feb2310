#!/usr/bin/env python3
"""Wanders through a tab's history at random, and checks each arrival against a plain model.

However the visitor arrives, they have the controls, the whole shelf, and the newest copy of the
bottle that was last on the table. To try another walk, give a seed.
"""
import itertools, random, sys
from chromium import fresh_browser
from visitor import *

# A page that's left now is in the middle of keeping its bottle.
STALL = """{
  const { query } = LockManager.prototype;
  LockManager.prototype.query = async function () {
    LockManager.prototype.query = query;
    const locks = await this.query();
    window.is_stalled = true;
    await new Promise(go_on => addEventListener("pageshow", go_on));
    window.is_stalled = false;
    return locks;
  };
}"""


class Walk:
    """A copy of a bottle is told from an older one by the color that's next."""

    def __init__(self, tab, dice):
        self.tab, self.dice = tab, dice
        self.colors = itertools.cycle(["Plum", "Fern", "Cobalt", "Teal", "Rose", "Tangerine"])
        self.next_colors, self.on_table, self.place, self.visits = {}, None, -1, 0

    def check(self, is_new=False):
        expect((notices(self.tab), texts(self.tab, "dialog"), is_lit(self.tab)), ([], [], is_new))
        assert self.tab.ask(f"says('{self.next_colors[self.on_table]} is next')"), texts(self.tab, ".hint")
        expect([(entry[0], entry[-1] == "On the table") for entry in shelf(self.tab)],
               [(f"Bottle {number}", number == self.on_table) for number in reversed(self.next_colors)])

    def open(self, path):
        visit(self.tab, path)
        self.place, self.visits = self.place + 1, self.place + 2

    def visit(self):
        self.open(f"/?visit={self.place}")
        self.check()

    def start_bottle(self):
        self.open("/?evenings=0")
        self.on_table = len(self.next_colors) + 1
        self.next_colors[self.on_table] = "Crimson"
        self.check(is_new=True)

    def go(self):
        place = self.dice.choice([it for it in range(self.visits) if it != self.place])
        go(self.tab, place - self.place)
        self.place = place
        self.check()

    def go_to_another_site_and_back(self):
        self.tab.ask("window.is_left = true")
        self.tab.call("Page.navigate", url="data:text/html,Elsewhere")
        self.tab.wait_for("document.body?.innerText == 'Elsewhere'")
        go(self.tab, -1)
        self.visits = self.place + 1
        self.check()

    def light(self):
        if not is_lit(self.tab):
            self.tab.ask("press('Light')")

    def change_and_go(self):
        color = self.next_colors[self.on_table] = next(self.colors)
        self.light()
        self.tab.ask(f"press('{color}')")
        self.tab.wait_for(f"says('{color} is next')")
        wait_until_kept(self.tab)
        self.go()

    def go_while_keeping(self):
        self.light()
        self.tab.ask(STALL)
        self.tab.wait_for("window.is_stalled")
        self.go()

    def go_with_the_shelf_open(self):
        open_shelf(self.tab)
        self.go()

    def check_each_bottle(self):
        reload(self.tab)
        self.check()
        for number in self.next_colors:
            if number != self.on_table:
                put_on_table(self.tab, number)
                self.tab.wait_for(f"kept_last == 'bottle/{number}'")
                self.on_table = number
                self.check()


with fresh_browser() as tab:
    dice = random.Random(sys.argv[1] if len(sys.argv) > 1 else 1)
    walk = Walk(tab, dice)
    steps = [walk.visit, walk.start_bottle, walk.go_to_another_site_and_back, walk.go_while_keeping]
    steps += [walk.go, walk.change_and_go, walk.go_with_the_shelf_open] * 4
    dice.shuffle(steps)
    for step in [walk.start_bottle, walk.visit, *steps, walk.check_each_bottle]:
        print(step.__name__, flush=True)
        step()
