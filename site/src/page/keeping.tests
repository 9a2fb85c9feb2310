// The bottle on the table is kept, and comes back after a reload.
import test_tabs { BrowserTab, TestColor, becomes_true, css, wait }
import ./pixels { color_at, flame_y, is_purple, open_between_candles, row_of }
import ./visitor {
  blank_tab_with_gpu, first_visit, hurry_to, names_on_shelf, not_kept, open_with_gpu, put_on_table,
  reload, start_another, watch, weights,
}

with test_tabs

// ## Coming back

// The picture has a grain and the bulbs twinkle, so two of one bottle differ a little.
fn count_unlike(these: [TestColor], those: [TestColor]) -> Int {
  List
    .filled_by(these.size, k => (these[k], those[k]))
    .count(((a, b)) => (a.r - b.r).abs() + (a.g - b.g).abs() + (a.b - b.b).abs() > 12)
}

fn face_of_bottle(tab: BrowserTab) -> List<TestColor> {
  [112.0, 124.0, 136.0, 150.0].flat_map(y => row_of(tab, -24, 24, y))
}

test "after a reload the bottle is as it stood, and stays unlit until it's lit" {
  set_time_limit(900s)
  tab = first_visit()
  watch(tab, 100ms)
  unturned = face_of_bottle(tab)
  tab.click("Plum")
  for key in ["d", "d", "b"] { tab.press(key) }
  watch(tab, 30s)
  (before, face) = (weights(tab), face_of_bottle(tab))
  for key in ["s", "z"] { tab.press(key) }

  reload(tab)
  watch(tab, 100ms)
  expect tab.is_visible("Evening 4") and weights(tab) == before and before[4] == 960
  expect count_unlike(face_of_bottle(tab), face) == 0 and count_unlike(unturned, face) > 30
  expect flame_y(tab) is none and tab.is_visible("Light")
  expect tab.has_text(css(".hint"), "Plum is next.")
  expect tab.count(css(".legend")) == 0 and tab.is_visible("Look closer")

  tab.set_gpu_drawing(false)
  wait(150s)
  expect weights(tab) == before
  tab.press("b")
  wait(3s)
  expect weights(tab)[1] > before[1]
}

test "a reload loses under ten seconds of a burning bottle, which an address had asked for" {
  set_time_limit(900s)
  tab = open_with_gpu("/?from=menu&evenings=12#top")
  wait(each(10s, 14800ms))
  earlier = weights(tab)[1]
  wait(10s)
  latest = weights(tab)[1]
  expect tab.address() == "/?from=menu#top"

  reload(tab)
  expect names_on_shelf(tab) == ["Bottle 1"]
  back = weights(tab)
  expect tab.is_visible("Evening 13") and back[4] == 3120 and earlier <= back[1] <= latest
  wait(30s)
  expect weights(tab)[1] == back[1] and weights(tab)[3] > back[3]
}

test "a bottle that's kept between two candles stands the next one unlit, in the picked color" {
  set_time_limit(900s)
  tab = open_between_candles()
  start_another(tab)
  put_on_table(tab, 1)
  expect tab.is_visible("Evening 1") and tab.is_visible("Light")
  watch(tab, 30s)
  expect tab.is_visible("Evening 2") and weights(tab)[0] == 240
  expect flame_y(tab) is none and is_purple(color_at(tab, 0, 10))
}

test "a bottle is kept as it last stood, though its tab is hidden or has lost its GPU" {
  set_time_limit(300s)
  tab = first_visit()
  wait(3s)
  burned = weights(tab)[1]
  if each(true, false) { tab.hide() } else { tab.lose_gpu(missing_for: 9s) }
  wait(10s)
  tab.close()
  expect weights(first_visit())[1] == burned
}

test "a cold bottle that's kept isn't written again, until something about it changes" {
  set_time_limit(300s)
  tab = first_visit()
  tab.press("b")
  wait(40s)
  tab.set_storage_full(true)
  wait(15s)
  expect not tab.is_visible(not_kept)
  tab.click(each("Plum", "Turn left", "Light"))
  expect becomes_true(10s, () => tab.is_visible(not_kept))
}

// ## When the browser won't store

test "a bottle that the browser won't store says so, and its last good copy stays" {
  set_time_limit(600s)
  has_room_again = each(false, true)
  tab = first_visit()
  wait(10s)
  expect not tab.is_visible(not_kept)
  tab.set_storage_full(true)
  expect becomes_true(10s, () => tab.is_visible(not_kept))
  hurry_to(tab, 6)
  tab.click("New bottle")
  wait(500ms)
  tab.click("Cancel")
  wait(500ms)
  expect tab.is_visible("Evening 6") and tab.is_visible(not_kept)

  if has_room_again {
    tab.set_storage_full(false)
    expect becomes_true(10s, () => not tab.is_visible(not_kept))
  }

  reload(tab)
  expect tab.is_visible(if has_room_again { "Evening 6" } else { "Evening 4" })
}

test "a bottle that isn't kept stays, with all its wax, if the visitor thinks better of a new one" {
  set_time_limit(300s)
  tab = open_with_gpu("/?evenings=1")
  wait(500ms)
  tab.set_storage_full(true)
  tab.click("Blow out")
  wait(15s)
  before = weights(tab)
  tab.click("New bottle")
  wait(500ms)
  tab.click("Cancel")
  wait(500ms)
  expect tab.is_visible("Evening 2") and weights(tab) == before and before[3] > 150
}

test "leaving asks as soon as the browser refuses, and the last good copy is there to come back to" {
  set_time_limit(300s)
  tab = first_visit()
  start_another(tab)
  wait(3s)
  tab.set_storage_full(true)
  expect not tab.is_visible(not_kept) and weights(tab)[1] > 0
  put_on_table(tab, 1)
  expect tab.is_visible("Evening 1")
  tab.click("Leave it")
  wait(600ms)
  expect tab.is_visible("Evening 4")

  tab.set_storage_full(false)
  put_on_table(tab, 2)
  expect weights(tab) == [240, 0, 0, 0, 240]
}

test "a bottle that was never stored has no name, and takes none from the next" {
  set_time_limit(300s)
  tab = blank_tab_with_gpu()
  tab.set_storage_full(true)
  tab.visit("/?evenings=1")
  wait(500ms)
  expect tab.is_visible(not_kept) and names_on_shelf(tab) == [] and tab.address() == "/"
  start_another(tab)
  tab.click("Leave it")
  wait(600ms)
  tab.set_storage_full(false)
  expect becomes_true(10s, () => not tab.is_visible(not_kept))
  expect tab.is_visible("Evening 1") and names_on_shelf(tab) == ["Bottle 1"]
}
