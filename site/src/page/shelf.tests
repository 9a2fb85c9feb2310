// The shelf, and the bottles on it that are damaged.
import test_tabs { BrowserTab, becomes_true, css, role, wait }
import ./visitor {
  Damage, damage, first_visit, hint, in_entry, kept_bytes, names, names_on_shelf, not_kept,
  put_on_table, reload, start_another, throw_away, weights,
}

with test_tabs

// ## The list

fn colors_of(tab: BrowserTab, number: Int) -> List<Text> {
  List.filled_by(tab.count(in_entry(number, "ol li")), k => {
    tab.attribute(in_entry(number, "ol li:nth-child({k + 1})"), "aria-label") else ""
  })
}

test "New bottle leaves the old one on the shelf, to be put back or thrown away" {
  set_time_limit(600s)
  tab = first_visit()
  wait(3s)
  left = weights(tab)
  start_another(tab)
  expect tab.count(css("dialog")) == 0 and tab.is_visible("Evening 1")

  tab.click("Shelf")
  expect tab.texts(css(".shelf h3")) == ["Bottle 2", "Bottle 1"]
  expect tab.texts(in_entry(2, ".row > *")) == ["On the table"] and colors_of(tab, 2) == ["Rose"]
  expect tab.texts(in_entry(1, ".row > *")) == ["Put on the table", "Throw away"]
  expect tab.texts(in_entry(1, "p")) == ["Evening 4 · Set {left[3] / 10}.{left[3] % 10} g"]
  expect colors_of(tab, 1) == ["Ivory", "Crimson", "Saffron", "Teal"]
  wait(120s)
  expect tab.is_visible("Evening 2") and colors_of(tab, 2) == ["Rose", "Cobalt"]
  tab.click("Close")

  for key in ["s", "z", "n"] { tab.press(key) }
  put_on_table(tab, 1)
  expect tab.count(css("dialog")) == 0 and tab.is_visible("Evening 4") and tab.is_visible("Light")
  expect weights(tab)[..2] == left[..2]
  expect tab.count(css(".legend")) == 0 and tab.is_visible("Look closer")

  throw_away(tab, 2, answer: "Cancel")
  reload(tab)
  expect names_on_shelf(tab) == ["Bottle 2", "Bottle 1"] and weights(tab)[..2] == left[..2]
  throw_away(tab, 2)
  expect names_on_shelf(tab) == ["Bottle 1"]
  reload(tab)
  expect names_on_shelf(tab) == ["Bottle 1"]
  start_another(tab)
  expect names_on_shelf(tab) == ["Bottle 3", "Bottle 1"]
}

test "a new bottle begins uncut and in the picked color, which is still next for the old one" {
  set_time_limit(300s)
  tab = first_visit()
  tab.click("Plum")
  for key in ["s", "z"] { tab.press(key) }
  start_another(tab)
  expect tab.count(css(".legend")) == 0 and tab.is_visible("Look closer")
  expect hint(tab).ends_with("Ivory is next.")

  tab.click("Slice")
  wait(200ms)
  expect tab.count(css(".legend li")) == 1
  expect tab.attribute(css(".legend li"), "aria-label") == "Evening 1: Plum"

  put_on_table(tab, 1)
  expect tab.is_visible("Evening 4") and tab.is_visible("Light")
  expect hint(tab).ends_with("Plum is next.")
}

const one_must_go = "The shelf is full. One must go first, before another bottle can be kept."

test "a thirteenth bottle isn't started by the button, and isn't kept until one has gone" {
  set_time_limit(600s)
  tab = first_visit()
  for _ in 0..11 {
    expect tab.count(css("dialog")) == 0
    start_another(tab)
  }

  wait(3s)
  burned = weights(tab)[1]
  start_another(tab)
  expect tab.is_visible(one_must_go) and tab.texts(in_entry(12, ".badge")) == ["On the table"]
  wait(10s)
  expect burned > 0 and weights(tab)[1] >= burned + 10

  tab.visit("/?evenings=0")
  wait(12s)
  expect tab.is_visible("Evening 1") and tab.is_visible("Blow out") and tab.is_visible(not_kept)
  expect names_on_shelf(tab) == names([12, 11, 10, 9, 8, 7, 6, 5, 4, 3, 2, 1])
  put_on_table(tab, 1)
  tab.click("Cancel")

  throw_away(tab, 5)
  expect becomes_true(10s, () => not tab.is_visible(not_kept))
  burned_when_kept = weights(tab)[1]
  reload(tab)
  expect tab.is_visible("Evening 1") and 0 <= burned_when_kept - weights(tab)[1] <= 1
  expect names_on_shelf(tab) == names([13, 12, 11, 10, 9, 8, 7, 6, 4, 3, 2, 1])
  tab.click("Shelf")
  expect tab.texts(in_entry(13, ".badge")) == ["On the table"]
}

test "the shelf works by keyboard, and fits a phone" {
  set_time_limit(300s)
  tab = first_visit()
  tab.resize(320, 568)
  for _ in 0..2 { start_another(tab) }
  tab.press_in("Shelf", "enter")
  expect tab.is_focused("Close") and not tab.overflows_horizontally(css(".shelf"))
  for box in tab.bounding_boxes(css(".shelf button")) {
    expect box.x >= 0 and box.x + box.width <= 320 and box.height >= 32
  }

  for key in ["tab", "tab", "enter"] { tab.press(key) }
  expect tab.is_visible("Throw away Bottle 2?")
  tab.press_in("Throw it away", "enter")
  expect tab.texts(css(".shelf h3")) == ["Bottle 3", "Bottle 1"]
  for key in ["tab", "enter"] { tab.press(key) }
  wait(600ms)
  expect tab.is_visible("Evening 4") and tab.is_focused("Shelf")

  for key in ["enter", "escape"] { tab.press(key) }
  expect tab.count(css("dialog")) == 0
}

// ## Damage

// Gives the weights of Bottle 1, which is cold. Bottle 2 is on the table.
fn keep_two_bottles(tab: BrowserTab) -> List<Int> {
  tab.press("b")
  wait(20s)
  first = weights(tab)
  start_another(tab)
  first
}

test "a damaged bottle on the table gives way to a new one, and can only be thrown away" {
  set_time_limit(600s)
  tab = first_visit()
  first = keep_two_bottles(tab)
  damaged = damage(tab, 2, each(Damage.cut_short, :one_microgram_too_many))
  reload(tab)
  expect tab.texts(role(:alert)) == ["Bottle 2 can't be opened"]
  expect tab.is_visible("Evening 4") and tab.is_visible("Blow out")

  tab.click("Shelf")
  expect tab.texts(css(".shelf h3")) == names([3, 2, 1])
  expect tab.texts(in_entry(3, ".badge")) == ["On the table"]
  expect tab.texts(in_entry(2, ":is(p, ol, button)")) == ["Can't be opened", "Throw away"]
  tab.click("Close")
  put_on_table(tab, 1)
  expect weights(tab) == first and tab.count(role(:alert)) == 0 and kept_bytes(tab, 2) == damaged
  throw_away(tab, 2)
  expect names_on_shelf(tab) == names([3, 1]) and tab.stored_file("bottle/2") is none
}

test "a damaged bottle gives way to a new one even if that can't be kept, and the page says both" {
  set_time_limit(300s)
  tab = first_visit()
  _ = damage(tab, 1, :cut_short)
  tab.set_storage_full(true)
  reload(tab)
  expect tab.texts(role(:alert)) == ["Bottle 1 can't be opened", not_kept]
}

test "a damaged bottle on the shelf is marked, at the next visit or when it's asked for" {
  set_time_limit(600s)
  tab = first_visit()
  start_another(tab)
  _ = damage(tab, 1, each(Damage.cut_short, :one_microgram_too_many))
  is_asked_for = each(false, true)
  if is_asked_for { put_on_table(tab, 1) } else { reload(tab) }
  expect tab.is_visible("Evening 1") and tab.is_visible("Bottle 1 can't be opened") == is_asked_for
  tab.click("Shelf")
  expect tab.texts(in_entry(1, ":is(p, ol, button)")) == ["Can't be opened", "Throw away"]
  expect tab.texts(in_entry(2, ".badge")) == ["On the table"]
}

test "a bottle that has gone from the browser's storage can't be opened" {
  set_time_limit(300s)
  tab = first_visit()
  start_another(tab)
  tab.store_file("bottle/1", none)
  put_on_table(tab, 1)
  expect tab.is_visible("Evening 1") and tab.texts(role(:alert)) == ["Bottle 1 can't be opened"]
  tab.click("Shelf")
  expect tab.texts(in_entry(1, ":is(p, ol, button)")) == ["Can't be opened", "Throw away"]
}

test "a damaged ledger harms no bottle, and the newest comes to the table" {
  set_time_limit(300s)
  tab = first_visit()
  start_another(tab)
  put_on_table(tab, 1)
  tab.store_file("ledger", [1, 2, 3, 4, 5])
  reload(tab)
  expect tab.is_visible("Evening 1")
  start_another(tab)
  expect names_on_shelf(tab) == names([3, 2, 1])
}
