import test_tabs { BrowserTab, TestColor, becomes_true, css, open_tab, role, wait }
import ./commands
import ./helpers { steered }
import ./page/pixels {
  brightness, color_at, enlarged_column, flame_y, is_blue, is_dark, is_ember, is_fiery, is_green,
  is_ivory, is_paper, is_pink, is_purple, is_red, is_teal, is_yellow, open_between_candles,
  open_enlarged, pixel_at, row_of,
}
import ./page/visitor {
  Mishap, burn_to_the_right, first_visit, how_to_light, open_with_gpu, origin_x, origin_y, point_at,
  reload, return_to, suffer, watch, weights,
}

with test_tabs

test "the last candle can wait like any other, and once it has gone there's nothing to blow out" {
  set_time_limit(6000s)
  tab = open_with_gpu("/?evenings=20")
  for evening in 22..=60 {
    tab.press("n")
    expect becomes_true(6s, () => tab.is_visible("Evening {evening}"))
  }

  tab.click("Blow out")
  wait(5s)
  expect weights(tab)[0] == 240 and tab.has_text(css(".hint"), how_to_light)
  tab.click("Light")
  wait(30s)
  expect tab.is_enabled("Blow out") and tab.is_enabled("Nick the rim")
  expect becomes_true(90s, () => weights(tab) is [0, _, 0, _, _])
  wait(3s)

  before = tab.screen()
  expect tab.is_disabled("Blow out") and tab.is_disabled("Nick the rim")
  for key in ["b", "k"] { tab.press(key) }
  wait(1s)
  expect tab.screen() == before
}

test "a teal candle stands on the drips of three earlier evenings, even after the GPU is lost" {
  set_time_limit(300s)
  tab = open_with_gpu("/")
  for _ in 0..2 {
    watch(tab, 3s)
    expect row_of(tab, -8, 8, 50).all(is_teal)
    expect not is_teal(color_at(tab, 22, 50))
    shoulder = row_of(tab, -46, 46, 124) + row_of(tab, -46, 46, 136)
    expect shoulder.any(is_ivory) and shoulder.any(is_red) and shoulder.any(is_yellow)
    tab.lose_gpu(missing_for: 1s)
  }
}

test "the flame sinks with its candle, goes out, and comes back on a rose one" {
  set_time_limit(600s)
  tab = open_with_gpu("/")
  watch(tab, 1s)
  expect flame_y(tab) is some(-20..=-8)
  watch(tab, 40s)
  expect flame_y(tab) is some(18..=32)
  expect not is_teal(color_at(tab, 8, 20)) and is_teal(color_at(tab, 8, 56))

  tab.set_gpu_drawing(false)
  tab.click("Next candle")
  expect becomes_true(5s, () => tab.is_visible("Evening 5"))
  watch(tab, 500ms)
  expect flame_y(tab) is none
  watch(tab, 2s)
  expect flame_y(tab) is some(-24..=-10)
  expect is_pink(color_at(tab, 0, 40))
}

// Which groove the wax takes depends on the ridges, so this looks at the whole side.
fn side_of_neck(tab: BrowserTab, side: Int) -> List<TestColor> {
  [70.0, 85.0, 100.0, 112.0].flat_map(y => row_of(tab, side * 18 - 12, side * 18 + 12, y))
}

test "the flame leans toward a held pointer, and wax runs down that side" {
  set_time_limit(300s)
  side = each(-1, 1)
  tab = open_with_gpu()
  point_at(tab, F64(side * 44), 142)
  tab.pointer_down()
  watch(tab, 9s)
  expect row_of(tab, side * 12 - 4, side * 12 + 4, -2).any(is_fiery)
  expect not row_of(tab, side * -12 - 4, side * -12 + 4, -2).any(is_fiery)
  expect side_of_neck(tab, side).count(is_ivory) > side_of_neck(tab, -side).count(is_ivory) + 3
}

test "a finger that's held goes on steering, though another brushes the picture" {
  set_time_limit(300s)
  side = each(-1, 1)
  tab = open_with_gpu()
  tab.finger_down(css("canvas"), origin_x + F64(side * 160), origin_y + 52)
  tab.finger_down(css("canvas"), origin_x, origin_y + 52, finger: 2)
  tab.finger_up(finger: 2)
  watch(tab, 9s)
  expect row_of(tab, side * 14 - 2, side * 14 + 2, -2).any(is_fiery)
  expect side_of_neck(tab, side).count(is_ivory) > side_of_neck(tab, -side).count(is_ivory) + 3
}

// How far to either side of the wick the flame reaches, in millimeters.
fn reach_of_flame(tab: BrowserTab) -> Int {
  columns = List.filled_by(49, k => k - 24)
  lit = columns.filter(
    x => List.filled_by(20, k => color_at(tab, F64(x), F64(2 * k - 24))).any(is_fiery)
  )
  lit.map(x => x.abs()).max() else panic("the flame is burning")
}

// The room's own air carries the flame about 12 millimeters here, and a full gust carries it 19.
test "a pointer that's at rest makes no gust as the slice closes" {
  set_time_limit(300s)
  tab = open_with_gpu()
  point_at(tab, 230, 12)
  tab.press("s")
  wait(5s)
  tab.press("s")
  watch(tab, 1s)
  expect reach_of_flame(tab) < 16
}

// Set wax only ever grows, so an outline that swells and shrinks again is a drip going by.
test "running drips stand out from the neck as they pass" {
  set_time_limit(600s)
  tab = open_with_gpu()
  point_at(tab, 100, 52)
  tab.pointer_down()
  watch(tab, 4s)
  var widest = 0, most_shrinking = 0
  for _ in 0..20 {
    wait(100ms)
    width = List.filled_by(24, k => color_at(tab, F64(14 + k % 8), F64(80 + k / 8))).count(is_ivory)
    widest = max(widest, width)
    most_shrinking = max(most_shrinking, widest - width)
  }

  expect most_shrinking >= 4
}

test "a steady draft hangs an icicle from the shoulder, with a puddle under it" {
  set_time_limit(600s)
  tab = open_with_gpu()
  watch(tab, 100ms)
  expect not (row_of(tab, 44, 54, 161) + row_of(tab, 38, 58, 208)).any(is_ivory)
  for evening in 2..=4 {
    tab.click("Ivory")
    burn_to_the_right(tab, evening)
  }

  watch(tab, 2s)
  expect row_of(tab, 46, 54, 161).any(is_ivory)
  expect row_of(tab, 38, 58, 208).count(is_ivory) >= 3
}

test "the bottle stands on a checked cloth, in front of a window" {
  set_time_limit(300s)
  tab = open_with_gpu()
  watch(tab, 2s)
  expect (row_of(tab, -40, 40, 162) + row_of(tab, -36, 36, 182)).count(is_green) > 10
  expect row_of(tab, -26, 26, 202).count(is_red) > 10
  expect is_blue(color_at(tab, -170, 60))
  cloth = List.filled_by(12, k => color_at(tab, F64(k) * 8.0 - 48.0, 228))
  expect cloth.any(is_red) and cloth.any(color => color.g > 70)
}

// A hidden tab gets no frames, so it may see both ends of a loss, or one, or neither.
test "the bottle and the view outlast a lost GPU, whenever the tab is hidden and shown" {
  set_time_limit(600s)
  mishaps: List<Mishap> = each(
    [:lose_gpu, :regain_gpu],
    [:hide, :lose_gpu, :regain_gpu, :show],
    [:hide, :lose_gpu, :show, :regain_gpu],
    [:lose_gpu, :hide, :regain_gpu, :show],
    [:lose_gpu, :hide, :regain_gpu, :lose_gpu, :regain_gpu, :show],
  )
  tab = open_with_gpu("/?evenings=1")
  for key in ["s", "z"] { tab.press(key) }
  wait(1s)
  for mishap in mishaps { suffer(tab, mishap) }

  burned = weights(tab)[1]
  wait(3s)
  expect tab.is_visible("Evening 2") and weights(tab)[1] > burned
  expect tab.count(css(".legend li")) == 2 and tab.is_visible("Sit back")

  for key in ["s", "z"] { tab.press(key) }
  watch(tab, 2s)
  expect row_of(tab, -46, 46, 124).any(is_ivory)
}

test "the next candle has the color that was picked, and the account adds up" {
  set_time_limit(300s)
  tab = open_with_gpu()
  wait(1s)
  expect tab.texts(css("dt")) == ["Unburned", "Burned", "Running", "Set", "All wax"]
  expect weights(tab)[..4].sum() == 240 and weights(tab)[4] == 240

  tab.click("Cobalt")
  expect tab.has_text(css(".hint"), "Cobalt is next.")
  tab.click("Next candle")
  expect becomes_true(5s, () => tab.is_visible("Evening 2"))
  expect weights(tab) is [240, 60..=75, 0, 165..=180, 480]
  watch(tab, 2s)
  expect is_blue(color_at(tab, 0, 40)) and tab.is_visible("Evening 2")
}

test "an address asks for up to twenty earlier evenings, and nonsense gets the usual three" {
  set_time_limit(900s)
  (asked, shown) = each(("-2", 1), ("many", 4), ("9999", 21))
  tab = open_with_gpu("/?evenings={asked}")
  wait(500ms)
  expect tab.is_visible("Evening {shown}") and weights(tab)[4] == 240 * shown
}

test "the keys lean the flame, blow it out in a thread of smoke, and light it again" {
  set_time_limit(300s)
  tab = open_with_gpu()
  wait(1s)
  tab.press("left")
  watch(tab, 400ms)
  expect row_of(tab, -18, -10, -12).any(is_fiery) and not row_of(tab, 0, 18, -12).any(is_fiery)

  tab.press("b")
  watch(tab, 700ms)
  expect flame_y(tab) is none
  expect row_of(tab, -6, 6, -12).any(color => color.b > 70)
  expect tab.has_text(css(".hint"), how_to_light)
  tab.click("Light")
  watch(tab, 2s)
  expect flame_y(tab) is not none
}

test "Blow out, pressed as a new evening begins, leaves its candle whole until it's lit" {
  set_time_limit(900s)
  tab = open_with_gpu()
  tab.press("n")
  expect becomes_true(6s, () => tab.is_visible("Evening 2"))
  tab.press("b")
  watch(tab, 150s)
  expect tab.texts(role(:status)) == ["Evening 2"] and weights(tab) is [240, _, 0, _, 480]
  expect flame_y(tab) is none and is_red(color_at(tab, 0, 10)) and tab.is_visible("Light")
  expect tab.has_text(css(".hint"), how_to_light)

  burned = weights(tab)[1]
  tab.press("b")
  watch(tab, 2s)
  expect flame_y(tab) is not none and weights(tab)[1] > burned
  expect not tab.has_text(css(".hint"), how_to_light)
}

test "Blow out, pressed while the smoke rises, leaves the picked candle waiting for Next candle" {
  set_time_limit(900s)
  tab = open_between_candles()
  tab.press("b")
  wait(100ms)
  expect tab.is_visible("Light") and tab.has_text(css(".hint"), how_to_light)
  watch(tab, 60s)
  expect tab.is_visible("Evening 2") and weights(tab)[0] == 240
  expect flame_y(tab) is none and is_purple(color_at(tab, 0, 10))

  tab.set_gpu_drawing(false)
  tab.press("n")
  expect becomes_true(6s, () => tab.is_visible("Evening 3"))
  watch(tab, 3s)
  expect flame_y(tab) is not none and tab.is_visible("Blow out")
}

test "Blow out, pressed twice between candles, lets the next one light by itself" {
  set_time_limit(900s)
  tab = open_between_candles()
  for label in ["Light", "Blow out"] {
    tab.press("b")
    wait(100ms)
    expect tab.is_visible(label) and tab.is_visible("Evening 1") and tab.is_disabled("Nick the rim")
  }

  expect becomes_true(30s, () => tab.is_visible("Evening 2"))
  watch(tab, 3s)
  expect flame_y(tab) is not none and weights(tab)[0] < 240
}

test "every key is named by the hint, or by the tooltip of a button" {
  set_time_limit(300s)
  tab = open_with_gpu()
  wait(500ms)
  for command in commands.all {
    if ["left", "right", "up", "down"].has(command.keys) {
      expect tab.has_text(css(".hint"), "arrow keys")
    } else {
      expect tab.count(css("button[data-tip-keys={command.keys.upper_ascii()}]")) == 1
    }
  }
}

fn buttons(tab: BrowserTab) -> Text {
  tab.screen().lines().filter(line => line.starts_with("[")).join(" ")
}

test "a key that's held down never undoes its own press" {
  set_time_limit(300s)
  tab = open_with_gpu()
  wait(1s)
  first = buttons(tab)
  for command in commands.all {
    tab.key_down(command.keys)
    wait(200ms)
    pressed = buttons(tab)
    tab.key_repeat(command.keys)
    wait(200ms)
    tab.key_up(command.keys)
    expect buttons(tab) == pressed
  }

  expect buttons(tab) != first
}

test "an arrow that's held down keeps the flame leaning" {
  set_time_limit(300s)
  tab = open_with_gpu()
  tab.key_down("left")
  for _ in 0..30 {
    wait(200ms)
    tab.key_repeat("left")
  }

  watch(tab, 100ms)
  expect row_of(tab, -16, -12, -4).any(is_fiery)
}

// The top of the candle, from this far to the right of its axis.
fn strip_of_cup(tab: BrowserTab, from_x: F64, from_y: Int, to_y: Int) -> List<TestColor> {
  [0.0, 0.5, 1.0, 1.5, 2.0, 2.5].flat_map(x => enlarged_column(tab, from_x + x, from_y, to_y))
}

test "a dark wick stands in the pool, and its tip glows for a while after it's blown out" {
  set_time_limit(600s)
  tab = open_enlarged()
  wait(2500ms)
  tab.press("b")
  watch(tab, 500ms)
  expect strip_of_cup(tab, -0.5, -7, 0).any(is_ember)

  watch(tab, 3s)
  expect not strip_of_cup(tab, -0.5, -7, 0).any(is_ember)
  expect strip_of_cup(tab, -1, 1, 2).count(is_dark) >= 4
  for x in [-5.0, 2.0] { expect not strip_of_cup(tab, x, 1, 2).any(is_dark) }
}

// How many pixels glow around the opening candle's wick, when it's seen close at 1100 by 700.
fn glowing_by_wick(tab: BrowserTab) -> Int {
  List
    .filled_by(20 * 50, k => pixel_at(tab, F64(540 + k % 20) + 0.5, F64(115 + k / 20) + 0.5))
    .count(color => color.r > 150 and color.r > color.b)
}

test "no speck of flame stays by a cold wick" {
  set_time_limit(600s)
  tab = first_visit()
  tab.resize(1100, 700)
  for key in ["z", "b"] { tab.press(key) }
  watch(tab, 20s)
  expect glowing_by_wick(tab) == 0
  tab.press("b")
  watch(tab, 1s)
  expect glowing_by_wick(tab) > 300
}

test "the hint says when the box is finished, except in the slice" {
  set_time_limit(900s)
  finished = "The box is finished. Press New bottle to start another."
  tab = open_with_gpu()
  return_to(tab, steered(:alone, 59))
  tab.click("Light")
  wait(30s)
  expect tab.texts(css(".hint")) == ["That's the last candle in the box."]
  expect becomes_true(90s, () => tab.is_disabled("Blow out"))
  wait(20s)
  expect tab.texts(css(".hint")) == [finished]
  reload(tab)
  expect tab.texts(css(".hint")) == [finished]
  tab.press("s")
  wait(200ms)
  expect tab.has_text(css(".hint"), "Each band is one evening.")
}

// The length in millimeters of each bright, thin mark on the wall beside the candle. The mortar and
// the bulbs are blurred, so only dust is brighter than both the pixel above it and the one below.
fn dust_marks(tab: BrowserTab) -> List<Int> {
  var lengths = List<Int>()
  for left in [-52.0, 20.0] {
    columns = List.filled_by(32, k => enlarged_column(tab, left + F64(k), -2, 40).map(brightness))
    for y in 2..columns[0].size - 2 {
      is_marked = columns.map(column => column[y] > max(column[y - 2], column[y + 2]) + 25)
      var length = 0
      for is_dust in is_marked + [false] {
        if not is_dust and length > 0 { lengths.push(length) }
        length = if is_dust { length + 1 } else { 0 }
      }
    }
  }

  lengths
}

test "dust floats in the candlelight, is drawn into streaks by a draft, and goes with the flame" {
  set_time_limit(900s)
  tab = open_enlarged()
  watch(tab, 2500ms)
  specks = dust_marks(tab)
  expect specks.size >= 2 and specks.all(length => length < 4)

  tab.point_at(css("canvas"), 420.0, 411.0)
  tab.pointer_down()
  watch(tab, 2s)
  expect dust_marks(tab).count(length => length > 6) >= 3

  tab.press("b")
  watch(tab, 1s)
  expect dust_marks(tab).is_empty()
}

// How far down the lowest wax is, in the air between the shoulder's icicles and the table.
fn drop_y(tab: BrowserTab) -> Int? {
  List.filled_by(16, k => 164 + 2 * k).last_where(y => row_of(tab, 38, 54, F64(y)).any(is_ivory))
}

// Drops are seconds apart, so this begins to look just before the first one.
test "a drop falls through the air under the shoulder, and leaves nothing there" {
  set_time_limit(900s)
  tab = open_with_gpu()
  point_at(tab, 160, 52)
  tab.pointer_down()
  watch(tab, 8300ms)
  var seen = List<Int>()
  for _ in 0..200 {
    match drop_y(tab) {
      some(y) => seen.push(y)
      none => if not seen.is_empty() { break }
    }

    wait(100ms)
  }

  expect seen is [first, .., last] and last > first + 10
  expect drop_y(tab) is none
}

test "a new bottle is clean, and its label goes around when it's turned" {
  set_time_limit(300s)
  tab = open_with_gpu("/?evenings=1")
  watch(tab, 500ms)
  expect row_of(tab, -8, 8, 85).any(is_ivory)
  tab.click("Teal")
  tab.click("New bottle")
  watch(tab, 2s)
  expect tab.is_visible("Evening 1") and weights(tab)[3] == 0
  expect is_teal(color_at(tab, 0, 40)) and not row_of(tab, -6, 6, 85).any(is_ivory)

  // The pool shines behind the near side of the rim.
  expect color_at(tab, -7, 0).g > 190 and color_at(tab, -15, 0).g < 150

  expect is_paper(color_at(tab, -12, 185)) and not is_paper(color_at(tab, 27, 182))
  tab.click("Turn right")
  watch(tab, 1s)
  expect not is_paper(color_at(tab, -12, 185)) and is_paper(color_at(tab, 27, 182))
}

test "wax goes around with the bottle" {
  set_time_limit(300s)
  tab = open_with_gpu()
  point_at(tab, 0, 102)
  tab.pointer_down()
  wait(7s)
  for key in ["b", "d", "d"] { tab.press(key) }
  watch(tab, 1s)
  expect side_of_neck(tab, 1).count(is_ivory) > side_of_neck(tab, -1).count(is_ivory) + 3
}

test "a browser with no GPU is told what's missing" {
  expect open_tab("/").is_visible("This page needs WebGPU.")
}
