import test_tabs { BrowserTab, TestColor, css, open_blank_tab, open_tab, wait }

with test_tabs

// At this size a pixel is a millimeter. Ten frames a second are enough to keep the world on time.
fn open_with_gpu() -> BrowserTab {
  tab = open_blank_tab()
  tab.add_gpu()
  tab.resize(480, 295)
  tab.set_frame_rate(10)
  tab.set_gpu_drawing(false)
  tab.visit("/")
  tab
}

// The GPU is slow in a test, so only the last frames are drawn.
fn watch(tab: BrowserTab, time: Duration) {
  tab.set_gpu_drawing(false)
  wait(time)
  tab.set_gpu_drawing(true)
  wait(200ms)
}

// x is from the bottle's axis, and y is the sheet's.
fn color_at(tab: BrowserTab, x: F64, y: F64) -> TestColor {
  tab.color_at(css("canvas"), 240.0 + x, 48.0 + y)
}

fn is_green(color: TestColor) -> Bool { color.g > color.r + 8 and color.g > color.b + 8 }

fn is_red(color: TestColor) -> Bool { color.r > 2 * color.g and color.r > 2 * color.b }

fn is_blue(color: TestColor) -> Bool { color.b > color.r + 25 and color.b > color.g + 15 }

test "the bottle stands on a checked cloth, in front of a window" {
  set_time_limit(120s)
  tab = open_with_gpu()
  watch(tab, 2s)
  expect is_green(color_at(tab, -15, 150))
  expect is_red(color_at(tab, -15, 202))
  expect is_blue(color_at(tab, -170, 60))
  cloth = List.filled_by(12, k => color_at(tab, F64(k) * 8.0 - 48.0, 228))
  expect cloth.any(is_red) and cloth.any(color => color.g > 70)
}

test "a browser with no GPU is told what's missing" {
  expect open_tab("/").is_visible("This page needs WebGPU.")
}
