// The part of the window that the page's words and controls leave for the bottle, in CSS pixels.
import shading { Vec2, vec2 }
import ./area { Area }

// The clearing stops this far short of the words, the controls and the window's edges.
pub const gap: F32 = 8

// It's above the controls, and beside the words or below them, whichever leaves more.
pub fn left_by(words: Area, controls: Area, window: Vec2) -> Area {
  beside = Area { low: Vec2.zero(), high: vec2(words.low.x, controls.low.y) }
  below = Area { low: vec2(0, words.high.y), high: vec2(window.x, controls.low.y) }
  is_beside = beside.size().x * beside.size().y > below.size().x * below.size().y
  Area { low, high } = (if is_beside { beside } else { below }).grown(-gap)

  // A tiny window may have no room at all.
  Area { low, high: high.max(low + 1) }
}

test "the clearing is beside a column of words, and below a row of them" {
  tray = Area { low: vec2(100, 600), high: vec2(900, 690) }
  column = Area { low: vec2(700, 100), high: vec2(990, 400) }
  row = Area { low: vec2(0, 0), high: vec2(1000, 200) }
  expect left_by(column, tray, vec2(1000, 700)) == Area { low: vec2(8, 8), high: vec2(692, 592) }
  expect left_by(row, tray, vec2(1000, 700)) == Area { low: vec2(8, 208), high: vec2(992, 592) }
}
