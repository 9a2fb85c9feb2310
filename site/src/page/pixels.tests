// Reads the picture's pixels, and says what they show. The page's tests share these.
import shading { exp, rgb, vec2 }
import test_tabs { BoundingBox, BrowserTab, TestColor, becomes_true, css }
import ../dye { Dye }
import ./visitor { names, open_with_gpu, origin_x, origin_y, watch, weights }

// ## Colors

pub fn brightness(color: TestColor) -> Int { color.r + color.g + color.b }

pub fn is_green(color: TestColor) -> Bool { color.g > color.r + 8 and color.g > color.b + 8 }

pub fn is_red(color: TestColor) -> Bool { color.r > 2 * color.g and color.r > 2 * color.b }

pub fn is_blue(color: TestColor) -> Bool { color.b > color.r + 25 and color.b > color.g + 15 }

pub fn is_ivory(color: TestColor) -> Bool {
  color.b > 75 and color.r >= color.g > color.b and color.g * 5 > color.r * 4
}

pub fn is_paper(color: TestColor) -> Bool {
  color.r > color.g + 10 and color.g > color.b + 10 and color.b > 50
}

pub fn is_yellow(color: TestColor) -> Bool { color.r > color.g > 90 and color.b * 2 < color.g }

pub fn is_pink(color: TestColor) -> Bool {
  color.r > color.g + 45 and color.b > color.g - 8 and color.g > 80
}

pub fn is_purple(color: TestColor) -> Bool { color.r > color.g + 15 and color.b > color.g + 15 }

pub fn is_teal(color: TestColor) -> Bool { color.g > color.r + 40 and color.b > color.r + 30 }

pub fn is_fiery(color: TestColor) -> Bool { color.r > 245 and color.g > 225 }

pub fn is_dark(color: TestColor) -> Bool { brightness(color) < 250 }

pub fn is_ember(color: TestColor) -> Bool { color.r > 200 and color.r > color.b + 80 }

// ## In any window

// A tab's canvas reads as blank after some 20,000 reads of one frame. A test that something isn't
// there would then pass, whatever was drawn.
pub fn pixel_at(tab: BrowserTab, x: F64, y: F64) -> TestColor {
  color = tab.color_at(css("canvas"), x, y)
  expect color.a == 255
  color
}

// A grid of points over a part of the window, this many pixels apart.
fn points_in(part: BoundingBox, apart: Int) -> List<(F64, F64)> {
  var points = List<(F64, F64)>()
  for down in 0..part.height.to_int_clamped(0, 9999) by apart {
    for across in 0..part.width.to_int_clamped(0, 9999) by apart {
      points.push((part.x + F64(across), part.y + F64(down)))
    }
  }

  points
}

// The picture's colors under a part of the window.
pub fn colors_under(tab: BrowserTab, part: BoundingBox) -> List<TestColor> {
  points_in(part, 4).map(((x, y)) => pixel_at(tab, x, y))
}

pub fn sides_of(box: BoundingBox) -> [BoundingBox; 4] {
  BoundingBox { x, y, width, height } = box
  [
    BoundingBox { x, y, width, height: 1 },
    BoundingBox { x, y, width: 1, height },
    BoundingBox { x, y: y + height - 1, width, height: 1 },
    BoundingBox { x: x + width - 1, y, width: 1, height },
  ]
}

// ## In the window that `open_with_gpu` gives

// x is from the bottle's axis, and y is the sheet's.
pub fn color_at(tab: BrowserTab, x: F64, y: F64) -> TestColor {
  pixel_at(tab, origin_x + x, origin_y + y)
}

// The colors at every other pixel along a row.
pub fn row_of(tab: BrowserTab, from: Int, to: Int, y: F64) -> List<TestColor> {
  List.filled_by((to - from) / 2 + 1, k => color_at(tab, F64(from + 2 * k), y))
}

// The y of the flame's middle, if it's burning near the bottle's axis.
pub fn flame_y(tab: BrowserTab) -> Int? {
  lit = List.filled_by(36, k => k * 3 - 45).filter(y => row_of(tab, -4, 4, F64(y)).any(is_fiery))
  (try lit.first() + try lit.last()) / 2
}

// Lets the first candle burn away in its own time, until its smoke is rising.
pub fn open_between_candles() -> BrowserTab {
  tab = open_with_gpu()
  tab.click("Plum")
  expect becomes_true(90s, () => weights(tab)[0] == 0)

  // The flame lives on its pool for a moment longer.
  watch(tab, 100ms)
  while flame_y(tab) is not none { watch(tab, 100ms) }
  tab.set_gpu_drawing(false)
  expect tab.is_visible("Evening 1") and tab.is_visible("Blow out")
  tab
}

// ## In an enlarged window

// The wick and the dust are about a millimeter wide, so this has two pixels to each. The words are
// along the top, which leaves the bottle in the middle.
pub fn open_enlarged() -> BrowserTab {
  tab = open_with_gpu()
  tab.resize(480, 752)
  tab
}

// The colors down a column of the enlarged picture, which is measured as `color_at`'s is.
pub fn enlarged_column(tab: BrowserTab, x: F64, from_y: Int, to_y: Int) -> List<TestColor> {
  List.filled_by(
    2 * (to_y - from_y),
    k => pixel_at(tab, origin_x + 2.0 * x, F64(207 + 2 * from_y + k)),
  )
}

// ## In the slice

// With the flame out, a cut face is lit flatly, and more brightly than any other wax. So each dye
// has one color there, but for the picture's darker corners.
fn cut_dye(seen: TestColor, window: BoundingBox, x: F64, y: F64) -> Dye? {
  from_middle = vec2(F32(x / window.width - 0.5), F32(y / window.height - 0.45))
  light = rgb(1.2, 1.116, 1.02) * (1 - from_middle.length_squared() * 1.1)
  Dye.all.first_where(it => {
    wanted = (it.color() * light).map(part => 1 - exp(-part)).to_srgb() * 255
    off = (wanted - rgb(F32(seen.r), F32(seen.g), F32(seen.b))).map(part => part.abs())
    max(off.r, max(off.g, off.b)) < 5
  })
}

// The cut wax in a part of the window, sampled this many pixels apart.
pub fn cut_wax_in(tab: BrowserTab, part: BoundingBox, apart: Int) -> List<Dye> {
  window = tab.bounding_box(css("canvas"))
  points_in(part, apart).filter_map(((x, y)) => cut_dye(pixel_at(tab, x, y), window, x, y))
}

// The cut glass and wax along a row of the window, from left to right. Two bands of one color count
// as two only if there's a plainly darker line between them.
pub fn bands_along(tab: BrowserTab, y: F64) -> List<Text> {
  window = tab.bounding_box(css("canvas"))
  var names = List<Text>(), bright = 0, is_parted = false
  for x in 0..window.width.to_int_clamped(0, 9999) {
    // A read at a pixel's edge may give its neighbor, and so miss a line that's one pixel wide.
    seen = pixel_at(tab, F64(x) + 0.5, y)
    wax = cut_dye(seen, window, F64(x), y)
    if wax is none and not (is_green(seen) and seen.g > 80 and seen.g > seen.r * 2) {
      is_parted = is_parted or brightness(seen) * 5 < bright * 4
      continue
    }

    name = wax?.name else "glass"
    if is_parted or names.last() != name { names.push(name) }
    (bright, is_parted) = (brightness(seen), false)
  }

  names
}
