// The pointer, fingers and arrows lean the flame, and the wax goes where it leans.
import test_tabs { BrowserTab, TestColor, css, wait }
import ./pixels { color_at, is_fiery, is_ivory, row_of }
import ./visitor { open_with_gpu, origin_x, origin_y, point_at, watch }

with test_tabs

// Which groove the wax takes depends on the ridges, so this looks at the whole side.
fn side_of_neck(tab: BrowserTab, side: Int) -> List<TestColor> {
  [70.0, 85.0, 100.0, 112.0].flat_map(y => row_of(tab, side * 18 - 12, side * 18 + 12, y))
}

test "the flame leans toward a held pointer, and wax runs down that side" {
  set_time_limit(300s)
  side = each(-1, 1)
  tab = open_with_gpu()
  point_at(tab, F64(side * 44), 142)
  tab.pointer_down()
  watch(tab, 9s)
  expect row_of(tab, side * 12 - 4, side * 12 + 4, -2).any(is_fiery)
  expect not row_of(tab, side * -12 - 4, side * -12 + 4, -2).any(is_fiery)
  expect side_of_neck(tab, side).count(is_ivory) > side_of_neck(tab, -side).count(is_ivory) + 3
}

test "a finger that's held goes on steering, though another brushes the picture" {
  set_time_limit(300s)
  side = each(-1, 1)
  tab = open_with_gpu()
  tab.finger_down(css("canvas"), origin_x + F64(side * 160), origin_y + 52)
  tab.finger_down(css("canvas"), origin_x, origin_y + 52, finger: 2)
  tab.finger_up(finger: 2)
  watch(tab, 9s)
  expect row_of(tab, side * 14 - 2, side * 14 + 2, -2).any(is_fiery)
  expect side_of_neck(tab, side).count(is_ivory) > side_of_neck(tab, -side).count(is_ivory) + 3
}

test "an arrow that's held down keeps the flame leaning" {
  set_time_limit(300s)
  tab = open_with_gpu()
  tab.key_down("left")
  for _ in 0..30 {
    wait(200ms)
    tab.key_repeat("left")
  }

  watch(tab, 100ms)
  expect row_of(tab, -16, -12, -4).any(is_fiery)
}

// How far to either side of the wick the flame reaches, in millimeters.
fn reach_of_flame(tab: BrowserTab) -> Int {
  columns = List.filled_by(49, k => k - 24)
  lit = columns.filter(
    x => List.filled_by(20, k => color_at(tab, F64(x), F64(2 * k - 24))).any(is_fiery)
  )
  lit.map(x => x.abs()).max() else panic("the flame is burning")
}

// The room's own air carries the flame about 12 millimeters here, and a full gust carries it 19.
test "a pointer that's at rest makes no gust as the slice closes" {
  set_time_limit(300s)
  tab = open_with_gpu()
  point_at(tab, 230, 12)
  tab.press("s")
  wait(5s)
  tab.press("s")
  watch(tab, 1s)
  expect reach_of_flame(tab) < 16
}

test "wax goes around with the bottle" {
  set_time_limit(300s)
  tab = open_with_gpu()
  point_at(tab, 0, 102)
  tab.pointer_down()
  wait(7s)
  for key in ["b", "d", "d"] { tab.press(key) }
  watch(tab, 1s)
  expect side_of_neck(tab, 1).count(is_ivory) > side_of_neck(tab, -1).count(is_ivory) + 3
}
