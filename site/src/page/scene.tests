// Each thing in the picture is drawn, and in its place.
import test_tabs { BrowserTab, TestColor, css, wait }
import ./pixels {
  brightness, color_at, enlarged_column, is_blue, is_dark, is_ember, is_green, is_ivory, is_paper,
  is_red, is_teal, open_enlarged, pixel_at, row_of,
}
import ./visitor { burn_to_the_right, first_visit, open_with_gpu, point_at, watch, weights }

with test_tabs

// ## The room and the bottle

test "the bottle stands on a checked cloth, in front of a window" {
  set_time_limit(300s)
  tab = open_with_gpu()
  watch(tab, 2s)
  expect (row_of(tab, -40, 40, 162) + row_of(tab, -36, 36, 182)).count(is_green) > 10
  expect row_of(tab, -26, 26, 202).count(is_red) > 10
  expect is_blue(color_at(tab, -170, 60))
  cloth = List.filled_by(12, k => color_at(tab, F64(k) * 8.0 - 48.0, 228))
  expect cloth.any(is_red) and cloth.any(color => color.g > 70)
}

test "a new bottle is clean, and its label goes around when it's turned" {
  set_time_limit(300s)
  tab = open_with_gpu("/?evenings=1")
  watch(tab, 500ms)
  expect row_of(tab, -8, 8, 85).any(is_ivory)
  tab.click("Teal")
  tab.click("New bottle")
  watch(tab, 2s)
  expect tab.is_visible("Evening 1") and weights(tab)[3] == 0
  expect is_teal(color_at(tab, 0, 40)) and not row_of(tab, -6, 6, 85).any(is_ivory)

  // The pool shines behind the near side of the rim.
  expect color_at(tab, -7, 0).g > 190 and color_at(tab, -15, 0).g < 150

  expect is_paper(color_at(tab, -12, 185)) and not is_paper(color_at(tab, 27, 182))
  tab.click("Turn right")
  watch(tab, 1s)
  expect not is_paper(color_at(tab, -12, 185)) and is_paper(color_at(tab, 27, 182))
}

// The length in millimeters of each bright, thin mark on the wall beside the candle. The mortar and
// the bulbs are blurred, so only dust is brighter than both the pixel above it and the one below.
fn dust_marks(tab: BrowserTab) -> List<Int> {
  var lengths = List<Int>()
  for left in [-52.0, 20.0] {
    columns = List.filled_by(32, k => enlarged_column(tab, left + F64(k), -2, 40).map(brightness))
    for y in 2..columns[0].size - 2 {
      is_marked = columns.map(column => column[y] > max(column[y - 2], column[y + 2]) + 25)
      var length = 0
      for is_dust in is_marked + [false] {
        if not is_dust and length > 0 { lengths.push(length) }
        length = if is_dust { length + 1 } else { 0 }
      }
    }
  }

  lengths
}

test "dust floats in the candlelight, is drawn into streaks by a draft, and goes with the flame" {
  set_time_limit(900s)
  tab = open_enlarged()
  watch(tab, 2500ms)
  specks = dust_marks(tab)
  expect specks.size >= 2 and specks.all(length => length < 4)

  tab.point_at(css("canvas"), 420.0, 411.0)
  tab.pointer_down()
  watch(tab, 2s)
  expect dust_marks(tab).count(length => length > 6) >= 3

  tab.press("b")
  watch(tab, 1s)
  expect dust_marks(tab).is_empty()
}

// ## The wick

// The top of the candle, from this far to the right of its axis.
fn strip_of_cup(tab: BrowserTab, from_x: F64, from_y: Int, to_y: Int) -> List<TestColor> {
  [0.0, 0.5, 1.0, 1.5, 2.0, 2.5].flat_map(x => enlarged_column(tab, from_x + x, from_y, to_y))
}

test "a dark wick stands in the pool, and its tip glows for a while after it's blown out" {
  set_time_limit(600s)
  tab = open_enlarged()
  wait(2500ms)
  tab.press("b")
  watch(tab, 500ms)
  expect strip_of_cup(tab, -0.5, -7, 0).any(is_ember)

  watch(tab, 3s)
  expect not strip_of_cup(tab, -0.5, -7, 0).any(is_ember)
  expect strip_of_cup(tab, -1, 1, 2).count(is_dark) >= 4
  for x in [-5.0, 2.0] { expect not strip_of_cup(tab, x, 1, 2).any(is_dark) }
}

// How many pixels glow around the opening candle's wick, when it's seen close at 1100 by 700.
fn glowing_by_wick(tab: BrowserTab) -> Int {
  List
    .filled_by(20 * 50, k => pixel_at(tab, F64(540 + k % 20) + 0.5, F64(115 + k / 20) + 0.5))
    .count(color => color.r > 150 and color.r > color.b)
}

test "no speck of flame stays by a cold wick" {
  set_time_limit(600s)
  tab = first_visit()
  tab.resize(1100, 700)
  for key in ["z", "b"] { tab.press(key) }
  watch(tab, 20s)
  expect glowing_by_wick(tab) == 0
  tab.press("b")
  watch(tab, 1s)
  expect glowing_by_wick(tab) > 300
}

// ## Drips

// Set wax only ever grows, so an outline that swells and shrinks again is a drip going by.
test "running drips stand out from the neck as they pass" {
  set_time_limit(600s)
  tab = open_with_gpu()
  point_at(tab, 100, 52)
  tab.pointer_down()
  watch(tab, 4s)
  var widest = 0, most_shrinking = 0
  for _ in 0..20 {
    wait(100ms)
    width = List.filled_by(24, k => color_at(tab, F64(14 + k % 8), F64(80 + k / 8))).count(is_ivory)
    widest = max(widest, width)
    most_shrinking = max(most_shrinking, widest - width)
  }

  expect most_shrinking >= 4
}

test "a steady draft hangs an icicle from the shoulder, with a puddle under it" {
  set_time_limit(600s)
  tab = open_with_gpu()
  watch(tab, 100ms)
  expect not (row_of(tab, 44, 54, 161) + row_of(tab, 38, 58, 208)).any(is_ivory)
  for evening in 2..=4 {
    tab.click("Ivory")
    burn_to_the_right(tab, evening)
  }

  watch(tab, 2s)
  expect row_of(tab, 46, 54, 161).any(is_ivory)
  expect row_of(tab, 38, 58, 208).count(is_ivory) >= 3
}

// How far down the lowest wax is, in the air between the shoulder's icicles and the table.
fn drop_y(tab: BrowserTab) -> Int? {
  List.filled_by(16, k => 164 + 2 * k).last_where(y => row_of(tab, 38, 54, F64(y)).any(is_ivory))
}

// Drops are seconds apart, so this begins to look just before the first one.
test "a drop falls through the air under the shoulder, and leaves nothing there" {
  set_time_limit(900s)
  tab = open_with_gpu()
  point_at(tab, 160, 52)
  tab.pointer_down()
  watch(tab, 8300ms)
  var seen = List<Int>()
  for _ in 0..200 {
    match drop_y(tab) {
      some(y) => seen.push(y)
      none => if not seen.is_empty() { break }
    }

    wait(100ms)
  }

  expect seen is [first, .., last] and last > first + 10
  expect drop_y(tab) is none
}
