"""What a visitor reads and does on the page."""
import json


def texts(tab, selector):
    return tab.ask(f"[...document.querySelectorAll({json.dumps(selector)})].map(it => it.innerText)")


def figures(tab):
    return texts(tab, "dd")


def notices(tab):
    return texts(tab, ".notice")


def is_lit(tab):
    assert texts(tab, "[aria-label='Blow out'], [aria-label=Light]"), notices(tab)
    return not texts(tab, "[aria-label=Light]")


def table(tab):
    """The evening, all the wax, and whether the candle is lit."""
    assert figures(tab), texts(tab, "body")
    return (*texts(tab, "header [role=status]"), figures(tab)[-1], is_lit(tab))


def arrive(tab, step):
    """Takes a step that leads to another visit, and waits for what that shows."""
    tab.ask("window.is_left = true")
    step()
    tab.wait_for("!window.is_left && (says('Evening') || says('Something went wrong'))")


def visit(tab, path):
    arrive(tab, lambda: tab.visit(path))


def reload(tab):
    arrive(tab, lambda: tab.call("Page.reload"))


def go(tab, steps):
    """Presses Forward so many times at once, or Back if that's negative."""
    arrive(tab, lambda: tab.ask(f"history.go({steps})"))


def wait_until_kept(tab):
    """Lets any write that has begun finish, and waits for the next. The candle has to be burning."""
    tab.ask("window.had_turn = false; navigator.locks.request('turn', () => [had_turn, kept_last] = [true, null])")
    tab.wait_for("had_turn && kept_last?.startsWith('bottle')")


def figures_once_cold(tab):
    tab.ask("press('Blow out')")

    # A bottle is written every five seconds, until it's cold.
    tab.wait_for("says('Press Light') && performance.now() - written_at > 12000")
    return figures(tab)


def open_shelf(tab):
    tab.ask("press('Shelf')")
    tab.wait_for("document.querySelector('.shelf') != null && !says('Being looked over')")


def close_shelf(tab):
    tab.ask("press('Close')")
    tab.wait_for("document.querySelector('.shelf') == null")


def shelf(tab):
    """Each entry's name, its evening or its mark, and its buttons."""
    open_shelf(tab)
    entries = tab.ask("""[...document.querySelectorAll(".shelf .list > li")].map(entry =>
      [...entry.querySelectorAll("h3, p, .row > *")].map(it => it.innerText.split(" · ")[0]))""")
    close_shelf(tab)
    return entries


def put_on_table(tab, number):
    open_shelf(tab)
    tab.ask(f"""press("Put on the table", "[aria-label='Bottle {number}']")""")


def ask_to_throw_away(tab, number):
    open_shelf(tab)
    tab.ask(f"""press("Throw away", "[aria-label='Bottle {number}']")""")
    tab.wait_for("says('Throw it away')")


def throw_away(tab, number):
    ask_to_throw_away(tab, number)
    tab.ask("press('Throw it away')")
    tab.wait_for(f"!says('Bottle {number}')")
    close_shelf(tab)


def expect(seen, wanted):
    assert seen == wanted, f"saw {seen}, and not {wanted}"


BOTH_BUTTONS = ["Put on the table", "Throw away"]
