// Nick the rim, and its key.
import test_tabs { BrowserTab, becomes_true, css, wait }
import ../helpers { depth_of_dip }
import ../parcel { opened }
import ../world { World }
import ./pixels { brightness, enlarged_column, open_enlarged }
import ./visitor {
  first_visit, kept_bytes, open_with_gpu, point_at, reload, suffer, watch, weights,
}

with test_tabs

// The page shows no figures for the rim, so this reads the bottle once it's cold and kept.
fn cold_bottle(tab: BrowserTab) -> World {
  expect tab.is_visible("Light")
  tab.set_gpu_drawing(false)
  wait(30s)
  opened(kept_bytes(tab, 1)).world
}

fn nicks(shown: World) -> List<Int> {
  List.filled_by(24, post => post).filter(post => depth_of_dip(shown, post) > 1.5)
}

// Whether a column of the enlarged candle has a pixel that's far darker than its last.
fn has_shadow(tab: BrowserTab, x: F64, from_y: Int, to_y: Int) -> Bool {
  column = enlarged_column(tab, x, from_y, to_y).map(brightness)
  column.any(it => it + 80 < column[column.size - 1])
}

// Which of the left, the front and the right show a nick, four seconds or so into a visit.
fn dips_in_sight(tab: BrowserTab) -> List<F64> {
  [-10.0, -1.0, 10.0].filter(x => has_shadow(tab, x, 7, 14))
}

test "K makes a dip at the front that can be seen at once, and a drip runs down from it" {
  set_time_limit(600s)
  tab = open_enlarged()
  watch(tab, 3800ms)
  expect dips_in_sight(tab) == [] and not has_shadow(tab, -1, 16, 48)
  tab.press("k")
  wait(100ms)
  expect dips_in_sight(tab) == [-1]
  watch(tab, 700ms)
  expect has_shadow(tab, -1, 16, 48) and weights(tab)[4] == 240
}

test "the button nicks the side that has been turned to the front, and the dip turns with it" {
  set_time_limit(600s)
  tab = open_enlarged()
  for key in ["d", "d", "d"] { tab.press(key) }
  wait(4s)
  tab.click("Nick the rim")
  wait(500ms)
  tab.press("b")
  watch(tab, 1s)
  expect dips_in_sight(tab) == [-1]

  for key in ["a", "a", "a"] { tab.press(key) }
  watch(tab, 2s)
  expect dips_in_sight(tab) == [-10] and nicks(cold_bottle(tab)) == [18]
}

test "K deepens a nick when it's pressed again, but not while it's held" {
  set_time_limit(600s)
  tab = open_with_gpu()

  // A flame that leans to the back leaves the front tall.
  point_at(tab, 0, -40)
  tab.pointer_down()
  wait(25s)
  is_held = each(false, true)
  tab.key_down("k")
  for _ in 0..3 { tab.key_repeat("k") }
  tab.key_up("k")
  if not is_held { tab.press("k") }
  tab.press("b")
  depth = depth_of_dip(cold_bottle(tab), 0)
  expect if is_held { 4.5 < depth <= 5 } else { depth > 8 }
}

test "K does nothing to a candle that's out, then or when it's lit again" {
  set_time_limit(600s)
  tab = first_visit()
  tab.press("b")
  (before, figures) = (cold_bottle(tab), weights(tab))
  expect tab.is_disabled("Nick the rim")
  tab.press("k")
  expect cold_bottle(tab).wax.candle == before.wax.candle and weights(tab) == figures

  tab.press("b")
  wait(500ms)
  expect tab.is_enabled("Nick the rim")
  tab.press("b")
  expect nicks(cold_bottle(tab)) == []
}

test "K isn't saved up for a flame that's waiting for the GPU to come back" {
  set_time_limit(600s)
  tab = first_visit()
  wait(10s)
  tab.press("b")
  wait(200ms)
  suffer(tab, :lose_gpu)
  for key in ["b", "k"] { tab.press(key) }
  expect tab.is_disabled("Nick the rim")
  expect becomes_true(5s, () => tab.is_enabled("Nick the rim"))
  tab.press("b")
  expect nicks(cold_bottle(tab)) == []
}

test "a nick ends no slice, closer look or hurry" {
  set_time_limit(600s)
  tab = open_with_gpu()
  for key in ["s", "z"] { tab.press(key) }
  wait(8s)
  for key in ["k", "b"] { tab.press(key) }
  expect nicks(cold_bottle(tab)).size == 1

  tab.press("n")
  wait(300ms)
  tab.click("Nick the rim")
  expect becomes_true(6s, () => tab.is_visible("Evening 2"))
  expect tab.count(css(".legend")) == 1 and tab.is_visible("Sit back")
}

test "a nick is the same after a reload, and so are the figures" {
  set_time_limit(600s)
  tab = open_enlarged()
  wait(4s)
  tab.press("k")
  wait(each(500ms, 0s))
  tab.press("b")
  (before, figures) = (cold_bottle(tab), weights(tab))
  expect nicks(before) == [0] and figures[4] == 240

  reload(tab)
  watch(tab, 1s)
  expect dips_in_sight(tab) == [-1]
  expect cold_bottle(tab).wax.candle == before.wax.candle and weights(tab) == figures
}
