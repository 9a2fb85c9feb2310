// What the slice shows. fitting.tests checks that it's clear of the words and controls.
import test_tabs { BrowserTab, becomes_true, css, wait }
import ../dye { Dye }
import ./pixels { bands_along, cut_wax_in, is_green, pixel_at }
import ./visitor {
  blow_out_and_slice, burn_to_the_right, first_visit, hint, open_with_gpu, point_at, watch, weights,
}

with test_tabs

// How far down the window the dashed line is, with three evenings on one side of the bottle.
const dashes_y = 174.0

test "both cuts show each evening's layer in order, on the side where it ran" {
  set_time_limit(2400s)
  tab = open_with_gpu()
  for evening in 2..=4 { burn_to_the_right(tab, evening) }
  tab.click("Look closer")
  blow_out_and_slice(tab)
  face: List<Text> = ["glass", "glass", "ivory", "crimson", "saffron"]
  expect bands_along(tab, dashes_y + 4) == face + face
  expect tab.texts(css(".legend li")) == ["1", "2", "3", "4"]
  expect tab.attribute(css(".legend li:nth-child(2)"), "aria-label") == "Evening 2: Crimson"

  tab.click("Look closer")
  watch(tab, 3s)
  expect bands_along(tab, 180) == face
  expect is_green(pixel_at(tab, 438.0, 180.0))

  // Turned to the front, the wax is on the near side of the level cut, and all but a stray trail is
  // out of the upright one.
  for key in ["z", "a", "a", "a"] { tab.press(key) }
  watch(tab, 3s)
  expect bands_along(tab, dashes_y - 40) == ["glass", "glass", "saffron", "glass", "glass"]
  near_side = bands_along(tab, dashes_y + 72)
  expect face.all(it => near_side.has(it))

  tab.click("Slice")
  watch(tab, 1s)
  expect tab.count(css(".legend li")) == 0 and bands_along(tab, 350).is_empty()
}

test "three ivory evenings can be counted in both cuts" {
  set_time_limit(600s)
  tab = open_with_gpu()
  for evening in 2..=4 {
    tab.click("Ivory")
    burn_to_the_right(tab, evening)
  }

  blow_out_and_slice(tab)
  face: List<Text> = ["glass", "glass", "ivory", "ivory", "ivory"]
  expect bands_along(tab, dashes_y + 4) == face + face

  // The dashed line runs through the level face on the left, and the upright one on the right.
  for from in [10, 330] {
    line = List.filled_by(300, k => pixel_at(tab, F64(from + k), dashes_y))
    expect line.count(color => color.b > color.r > 160) > 50
  }
}

test "a new bottle's slice is bare glass, until the burning candle's wax sets in it" {
  set_time_limit(600s)
  tab = open_with_gpu("/?evenings=1")
  wait(500ms)
  tab.click("New bottle")
  blow_out_and_slice(tab)
  expect bands_along(tab, dashes_y + 4) == ["glass", "glass", "glass", "glass"]
  expect cut_wax_in(tab, tab.bounding_box(css("canvas")), 20).is_empty()

  tab.set_gpu_drawing(false)
  tab.click("Light")
  tab.point_at(css("canvas"), 1050.0, 100.0)
  tab.pointer_down()
  wait(25s)
  tab.press("b")
  watch(tab, 2s)
  face: List<Text> = ["glass", "glass", "saffron"]
  expect tab.is_visible("Evening 1") and bands_along(tab, dashes_y + 4) == face + face
}

test "a slice shows all six evenings of a striped bottle" {
  set_time_limit(600s)
  tab = open_with_gpu()
  point_at(tab, 0, 132)
  tab.pointer_down()
  for evening in 2..=7 {
    tab.press("n")
    expect becomes_true(6s, () => tab.is_visible("Evening {evening}"))
    for key in ["d", "d"] { tab.press(key) }
  }

  tab.pointer_up()
  blow_out_and_slice(tab)
  cut = cut_wax_in(tab, tab.bounding_box(css("canvas")), 12)
  shown = Dye.all.filter(color => cut.count(it => it == color) >= 4)
  expect shown == [Dye.ivory, :crimson, :saffron, :teal, :rose, :cobalt]
  expect cut.all(it => shown.has(it))
}

test "the hint follows the view, which stays close when a slice ends but not when one begins" {
  set_time_limit(300s)
  tab = first_visit()
  for key in ["s", "z"] { tab.press(key) }
  wait(200ms)
  expect hint(tab)
    == "Each band is one evening. Turn the bottle to cut it somewhere else, or sit back to see the "
      + "round cut, which has every evening."

  tab.press("s")
  wait(200ms)
  expect tab.is_visible("Sit back")
  expect hint(tab)
    == "Lean the flame with the arrow keys, or hold or wave the pointer. Rose is next."

  tab.press("s")
  wait(200ms)
  expect tab.is_visible("Look closer")
  expect hint(tab)
    == "Each band is one evening. The round cut is seen from above, and the two cuts meet at the "
      + "dashes. Turn the bottle to move the upright one."
}

test "slicing and turning all the way around changes none of the five weights" {
  set_time_limit(300s)
  tab = open_with_gpu("/")
  wait(500ms)
  tab.click("Blow out")
  wait(15s)
  before = weights(tab)
  tab.click("Slice")
  for _ in 0..12 {
    tab.press("d")
    wait(300ms)
  }

  expect tab.count(css(".legend li")) == 4
  tab.click("Slice")
  wait(1s)
  expect weights(tab) == before and before[4] == 960
}

// The row of the window that a glowing line crosses, if one does.
fn wire_y(tab: BrowserTab) -> Int? {
  List.filled_by(590, y => y).first_where(y => {
    [320.0, 370.0, 420.0, 470.0, 520.0].all(x => {
      color = pixel_at(tab, x, F64(y))
      color.r > 225 and color.r > color.b + 30
    })
  })
}

test "a hot wire comes down through the bottle as it's sliced, and then is gone" {
  set_time_limit(600s)
  tab = open_with_gpu()
  tab.resize(740, 590)
  watch(tab, 1500ms)
  expect wire_y(tab) is none
  tab.press("s")
  watch(tab, 600ms)
  first = wire_y(tab) else panic("the wire is cutting")
  watch(tab, 300ms)
  expect wire_y(tab) is some(y) and y > first + 50
  watch(tab, 1s)
  expect wire_y(tab) is none
}
