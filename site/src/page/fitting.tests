// Room for the words, the controls and the bottle, in any window. Tests start in about the order
// that they're written, so the subjects that take longest come first.
import codec
import colors
import palette
import shading { Vec2, vec2 }
import test_tabs { BoundingBox, BrowserTab, becomes_true, css, role, wait }
import ../helpers { Steering, steered }
import ../picture/area { Area }
import ../picture/camera { Camera }
import ../picture/clearing
import ../picture/coat { Coat }
import ../picture/helpers as sight { Screen, all_there_is_to_see, are_apart, is_within, look }
import ../picture/layout
import ../world { World }
import ./pixels { bands_along, colors_under, cut_wax_in, is_fiery, is_green, is_teal, sides_of }
import ./visitor {
  blow_out_and_slice, burn_to_the_right, damage, first_visit, not_kept, open_with_gpu, point_at,
  put_on_table, reload, return_to, store_as, watch, weights,
}

with test_tabs

// ## The slice is clear of the words and controls

fn cut_wax_around(tab: BrowserTab, box: BoundingBox) -> Int {
  sides_of(box).sum(side => cut_wax_in(tab, side, 5).size)
}

fn expect_words_clear_of_wax(tab: BrowserTab) {
  window = tab.bounding_box(css("canvas"))
  (words, tray) = (tab.bounding_box(css("main > header")), tab.bounding_box(css(".tray")))
  expect not words.overlaps(tray) and not tab.overflows_horizontally(css("main > header"))
  for box in [words, tray] {
    expect box.x >= 0 and box.x + box.width <= window.width
    expect box.y >= 0 and box.y + box.height <= window.height
    expect cut_wax_in(tab, box, 12).size == 0
    expect cut_wax_around(tab, box) == 0
  }
}

fn expect_slice_clear_in_every_window(last_evening: Int) {
  tab = open_with_gpu()
  for evening in 2..=last_evening { burn_to_the_right(tab, evening) }
  expect tab.is_disabled("Next candle") == (last_evening == 60)
  blow_out_and_slice(tab)
  for (width, height) in [(1100, 700), (375, 740), (740, 375), (700, 700), (820, 640)] {
    tab.resize(width, height)
    watch(tab, 2s)
    expect_words_clear_of_wax(tab)
    window = tab.bounding_box(css("canvas"))
    expect cut_wax_in(tab, window, 16).size > 3
    expect cut_wax_around(tab, window) == 0

    tab.press("z")
    watch(tab, 1s)
    expect_words_clear_of_wax(tab)
    tab.press("z")
  }
}

test "the words and controls are clear of a whole box's slice, in every window and view" {
  set_time_limit(6000s)
  expect_slice_clear_in_every_window(60)
}

test "the words and controls are clear of a small slice, in every window and view" {
  set_time_limit(3000s)
  expect_slice_clear_in_every_window(4)
}

test "on a small phone's side, a whole box's slice and its words are clear of the touch controls" {
  set_time_limit(900s)
  tab = open_with_gpu(has_touch: true)
  tab.resize(568, 320)
  return_to(tab, steered(:alone, 60))
  tab.tap("Slice")
  for is_full in [false, true] {
    tab.set_storage_full(is_full)
    tab.tap("Turn left")
    watch(tab, 6s)
    expect tab.count(css(".legend li")) == 60 and tab.is_visible(not_kept) == is_full
    expect_words_clear_of_wax(tab)
    window = tab.bounding_box(css("canvas"))
    expect cut_wax_in(tab, window, 8).size > 3
    expect cut_wax_around(tab, window) == 0
  }
}

test "no words lie over a slice of twenty evenings that's seen close" {
  set_time_limit(600s)
  tab = open_with_gpu("/?evenings=20")
  blow_out_and_slice(tab)
  tab.click("Look closer")
  watch(tab, 2s)
  expect cut_wax_in(tab, tab.bounding_box(css("canvas")), 40).size > 30
  expect cut_wax_in(tab, tab.bounding_box(css("main > header")), 10).size == 0
  expect cut_wax_in(tab, tab.bounding_box(css(".tray")), 6).size == 0
}

// ## The uncut bottle is in sight, by its pixels

// Nothing in the room is green, so fern wax and the glass can be told from it in any light. Drawing
// is slow, so this looks from four sides, and leaves the other turns to a test that asks the
// camera.
fn expect_fern_in_sight(tab: BrowserTab) {
  tab.press("b")
  for (width, height) in [(1100, 700), (740, 375), (375, 740)] {
    tab.resize(width, height)
    window = tab.bounding_box(css("canvas"))
    edges = [
      window,
      tab.bounding_box(css("main > header")),
      tab.bounding_box(css(".tray")),
    ].flat_map(box => sides_of(box))
    middle = BoundingBox { ..window, y: window.height * 0.6, height: 1 }
    for _ in 0..4 {
      for key in ["d", "d", "d"] { tab.press(key) }
      wait(600ms)
      tab.set_gpu_drawing(true)
      wait(100ms)
      expect edges.sum(edge => colors_under(tab, edge).count(is_green)) == 0
      expect colors_under(tab, middle).count(is_green) > 10
      tab.set_gpu_drawing(false)
    }
  }

  tab.resize(480, 483)
}

// Slices, reads the bands across the middle of the window, and closes the slice again.
fn bands_in_new_slice(tab: BrowserTab) -> List<Text> {
  tab.resize(1100, 700)
  tab.press("s")
  watch(tab, 6s)
  bands = bands_along(tab, 260) + bands_along(tab, 340)
  tab.set_gpu_drawing(false)
  tab.press("s")
  wait(3s)
  bands
}

test "a mound that's all steered to the right stays in sight, to the end of the box and after a reload" {
  set_time_limit(6000s)
  tab = open_with_gpu()
  for evening in 2..=60 {
    tab.click("Fern")
    burn_to_the_right(tab, evening)
    if evening == 30 { expect_fern_in_sight(tab) }
  }

  point_at(tab, 160, 52)
  tab.pointer_down()
  expect becomes_true(120s, () => tab.is_disabled("Blow out"))
  tab.pointer_up()
  expect_fern_in_sight(tab)

  bands = bands_in_new_slice(tab)
  wait(10s)
  reload(tab)
  expect tab.is_visible("Evening 60") and weights(tab) is [0, _, 0, _, 14400]
  expect tab.is_disabled("Blow out")
  expect bands_in_new_slice(tab) == bands and bands.size > 30
  expect_fern_in_sight(tab)
}

test "the words hide neither flame nor candle, in a square window or on a phone that's on its side" {
  set_time_limit(600s)
  (width, height) = each((500, 500), (844, 340))
  tab = open_with_gpu("/")
  tab.resize(width, height)
  watch(tab, 1s)
  hidden = colors_under(tab, tab.bounding_box(css("main > header")))
  expect hidden.count(color => is_fiery(color) or is_teal(color)) == 0

  middle = BoundingBox { x: F64(width / 2 - 20), y: 0, width: 40, height: F64(height) }
  expect colors_under(tab, middle).any(is_fiery) and colors_under(tab, middle).any(is_teal)
}

// The cloth is the same whichever way the bottle is turned, and its puddles aren't.
test "on a phone that's on its side, the opening bottle and its puddles are above the controls" {
  set_time_limit(600s)
  tab = open_with_gpu("/")
  tab.resize(740, 375)
  tab.press("b")
  watch(tab, 30s)
  tray = tab.bounding_box(css(".tray"))
  above = BoundingBox { ..tray, y: tray.y - 24, height: 24 }
  (hidden, seen) = (colors_under(tab, tray), colors_under(tab, above))
  for key in ["d", "d", "d"] { tab.press(key) }
  watch(tab, 2s)
  hidden_now = colors_under(tab, tray)
  expect List.filled_by(hidden.size, k => hidden_now[k] != hidden[k]).count(it => it) == 0
  expect colors_under(tab, above) != seen
}

// ## The uncut bottle is in sight, by the camera

fn area_of(tab: BrowserTab, selector: Str) -> Area {
  BoundingBox { x, y, width, height } = tab.bounding_box(css(selector))
  Area { low: vec2(F32(x), F32(y)), high: vec2(F32(x + width), F32(y + height)) }
}

// Drawing is slow, so these tests take the real page's layout, and ask the camera where things are.
fn screen_of(tab: BrowserTab) -> Screen {
  Screen {
    window: area_of(tab, "canvas").size(),
    words: area_of(tab, "main > header"),
    tray: area_of(tab, ".tray"),
  }
}

fn sizes_from_a_phone_up() -> List<(Int, Int)> {
  lengths = [320, 375, 450, 500, 568, 608, 609, 667, 762, 844, 1024, 1366, 1920]
  var sizes: List<(Int, Int)> = [(1100, 700), (740, 375), (375, 740)]
  for width in lengths {
    sizes += lengths.filter(height => max(width, height) >= 568).map(height => (width, height))
  }

  sizes
}

// The page's layout in 156 sizes of window, with the longest of the usual hints.
fn screens_from_a_phone_up(tab: BrowserTab) -> List<Screen> {
  wait(200ms)
  tab.click("Tangerine")
  wait(200ms)
  var screens = List<Screen>()
  for (width, height) in sizes_from_a_phone_up() {
    tab.resize(width, height)
    expect not tab.overflows_horizontally(css("main > header"))
    screens.push(screen_of(tab))
  }

  screens
}

fn are_words_in_sight(screen: Screen) -> Bool {
  Screen { window, words, tray } = screen
  is_within(words, Area { low: Vec2.zero(), high: window }) and are_apart(words, tray)
}

fn is_candle_in_sight(screen: Screen) -> Bool {
  if not are_words_in_sight(screen) { return false }
  Screen { window, words, tray } = screen
  [(false, F32(0)), (true, F32(0)), (true, F32(60))].all(((is_close, pool_y)) => {
    var camera = Camera()
    camera.is_close = is_close
    camera.glide(pool_y, layout.bare, 49, clearing.left_by(words, tray, window), window, 10)
    view = camera.shot(window, 0).view
    screen.shows(Area { low: vec2(-20, pool_y - 36), high: vec2(20, 62.5) }, view)
      and (is_close or screen.shows(Area { low: vec2(-49, 62.5), high: vec2(49, 210) }, view))
  })
}

test "sitting back, all the wax is in sight, in any window and however it was steered or turned" {
  set_time_limit(900s)
  screens = screens_from_a_phone_up(open_with_gpu())
  mounds: List<(Steering, Int)> = [
    (:alone, 3), (:to_the_right, 29), (:to_the_right, 60), (:alone, 60), (:drip_by_drip, 20),
  ]
  for (steering, evenings) in mounds {
    var shown = steered(steering, evenings), coat = Coat(), cameras = screens.map(_ => Camera())
    shown.blow_out_or_light()
    coat.catch_up(shown)
    for _ in 0..12 {
      shown.turn_by(1)
      for _ in 0..60 { shown.advance() }
      all = all_there_is_to_see(shown)
      var spoiled = List<Vec2>()
      for k, screen in screens {
        view = look(edit cameras[k], shown, coat, screen, 1)
        if not screen.shows(all, view) { spoiled.push(screen.window) }
      }

      expect spoiled.size == 0
    }
  }
}

test "the opening bottle fills a laptop's window, and an upright phone's" {
  set_time_limit(300s)
  (width, height, pixels_per_mm) = each((1100, 700, F32(2.373)), (375, 740, F32(1.764)))
  tab = open_with_gpu()
  tab.resize(width, height)
  wait(200ms)
  var camera = Camera(), coat = Coat()
  shown = World.well_used(each(1, 2, 3), 3)
  coat.catch_up(shown)
  view = look(edit camera, shown, coat, screen_of(tab), 10)
  expect (F32(height) / view.size.y - pixels_per_mm).abs() < 0.002
}

// ## The controls fit, and nothing is cramped

// Whether each control is wholly in the window, with no other over it.
fn do_controls_fit(tab: BrowserTab) -> Bool {
  window = tab.bounding_box(css("canvas"))
  boxes = tab.bounding_boxes(css(".tray button"))
  boxes.all(box => {
    0 <= box.x <= window.width - box.width
      and 0 <= box.y <= window.height - box.height
      and boxes.count(other => other.overlaps(box)) == 1
  })
}

fn are_wide_enough_to_touch(tab: BrowserTab) -> Bool {
  tab.bounding_boxes(css(".tray button:not(.swatch)")).all(box => min(box.width, box.height) >= 40)
}

// These are just too large for one of the style sheet's tighter layouts.
const tight_sizes: List<(Int, Int)> = [
  (353, 568), (568, 369), (568, 401), (602, 481), (682, 545), (897, 609),
]

// The windows in which the words, the controls or the bottle lack room.
fn cramped_windows(tab: BrowserTab, has_touch: Bool) -> List<(Int, Int)> {
  is_slicing = tab.count(css(".legend")) == 1
  (sizes_from_a_phone_up() + tight_sizes).filter(((width, height)) => {
    tab.resize(width, height)
    screen = screen_of(tab)
    free = clearing.left_by(screen.words, screen.tray, screen.window).size()
    has_room = are_words_in_sight(screen)
      and not tab.overflows_horizontally(css("main > header"))
      and do_controls_fit(tab)
      and (not has_touch or are_wide_enough_to_touch(tab))
      and if is_slicing { min(free.x, free.y) > 120 } else { is_candle_in_sight(screen) }
    not has_room
  })
}

fn expect_nothing_cramped(has_touch: Bool) {
  tab = open_with_gpu(has_touch: has_touch)

  // One bottle's name makes a long notice, and the other has a full legend and the longest hint.
  store_as(tab, 1000, World(1, :ivory))
  return_to(tab, steered(:alone, 58))
  for label in ["Tangerine", "Light"] { tab.click(label) }
  for notices in 0..=2 {
    if notices == 1 {
      _ = damage(tab, 1000, :cut_short)
      put_on_table(tab, 1000)
    }

    tab.set_storage_full(notices == 2)
    wait(6s)
    expect tab.count(role(:alert)) == notices
    expect cramped_windows(tab, has_touch) == []
    for key in ["s", "z"] {
      tab.press(key)
      wait(200ms)
      expect cramped_windows(tab, has_touch) == []
    }

    if notices < 2 { tab.press("s") }
  }

  _ = first_visit()
  expect tab.count(role(:alert)) == 3 and tab.count(css(".legend li")) == 59
  expect cramped_windows(tab, has_touch) == []
}

test "nothing is cramped on a touch screen, in any window or view, or by any notice" {
  set_time_limit(3000s)
  expect_nothing_cramped(has_touch: true)
}

test "nothing is cramped with a mouse, in any window or view, or by any notice" {
  set_time_limit(3000s)
  expect_nothing_cramped(has_touch: false)
}

test "the controls fit on a phone" {
  set_time_limit(300s)
  tab = open_with_gpu()
  tab.resize(360, 740)
  wait(500ms)
  tray = tab.bounding_box(css(".tray"))
  expect tray.x >= 0 and tray.x + tray.width <= 360
  expect tray.y > 590 and tray.y + tray.height <= 740
  expect not tab.overflows_horizontally(css(".tray"))
}

test "the controls fit on a small phone that has a touch screen" {
  set_time_limit(300s)
  (width, height) = each((320, 568), (340, 600))
  tab = open_with_gpu("/", has_touch: true)
  tab.resize(width, height)
  wait(500ms)
  expect tab.count(css(".tray button")) == 18 and do_controls_fit(tab)
  expect are_wide_enough_to_touch(tab) and is_candle_in_sight(screen_of(tab))
}

// ## The words can be read

const style_sheet: [u8] = embed "../../style.css"

// The red, green, blue and any alpha of a color that the style sheet names once, and uses.
fn color_named(name: Str) -> List<Int> {
  rest = style_sheet.cut_bytes("--{name}:").1 else panic("the style sheet names that color")
  expect rest.contains("var(--{name})") and not rest.contains("--{name}:")
  digits = rest.cut(';').0.trim().strip_prefix("#") else panic("it's in hex")
  (codec.from_hex(digits.utf8_lossy()) else panic("it's a color")).map(part => Int(part))
}

// A tab only gives the canvas's own pixels, so this goes by the style sheet.
test "the words can be read on their backing, even with white wax behind it" {
  backing = color_named("backing")
  behind = backing[..3].map(part => u8(255 - (255 - part) * backing[3] / 255))
  ink = color_named(each("page-ink", "evening-ink", "notice-ink", "label-ink")).map(it => u8(it))
  expect palette.contrast(
    colors.rgb(ink[0], ink[1], ink[2]),
    colors.rgb(behind[0], behind[1], behind[2]),
  ) >= 4.5
}
