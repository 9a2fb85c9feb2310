// One candle follows another, and may be blown out and lit again, until the box is finished.
import test_tabs { becomes_true, css, role, wait }
import ../helpers { steered }
import ./pixels {
  color_at, flame_y, is_blue, is_fiery, is_pink, is_purple, is_red, is_teal, open_between_candles,
  row_of,
}
import ./visitor { hint, how_to_light, open_with_gpu, reload, return_to, watch, weights }

with test_tabs

// ## The end of the box

test "the last candle can wait like any other, and once it has gone there's nothing to blow out" {
  set_time_limit(6000s)
  tab = open_with_gpu("/?evenings=20")
  for evening in 22..=60 {
    tab.press("n")
    expect becomes_true(6s, () => tab.is_visible("Evening {evening}"))
  }

  tab.click("Blow out")
  wait(5s)
  expect weights(tab)[0] == 240 and tab.has_text(css(".hint"), how_to_light)
  tab.click("Light")
  wait(30s)
  expect tab.is_enabled("Blow out") and tab.is_enabled("Nick the rim")
  expect becomes_true(90s, () => weights(tab) is [0, _, 0, _, _])
  wait(3s)

  before = tab.screen()
  expect tab.is_disabled("Blow out") and tab.is_disabled("Nick the rim")
  for key in ["b", "k"] { tab.press(key) }
  wait(1s)
  expect tab.screen() == before
}

test "the last candle, once it's blown out, takes only Light" {
  set_time_limit(900s)
  tab = open_with_gpu()
  return_to(tab, steered(:alone, 59))
  tab.click("Light")
  wait(5s)
  expect tab.is_visible("Evening 60") and tab.is_enabled("Nick the rim")
  tab.press("b")
  wait(20s)
  expect hint(tab) == "{how_to_light} It's the last one." and tab.is_disabled("Next candle")

  before = (weights(tab), hint(tab))
  tab.press("n")
  wait(10s)
  expect (weights(tab), hint(tab)) == before

  tab.press("b")
  wait(3s)
  expect weights(tab)[1] > before.0[1] and hint(tab) == "That's the last candle in the box."
}

test "the hint says when the box is finished, except in the slice" {
  set_time_limit(900s)
  finished = "The box is finished. Press New bottle to start another."
  tab = open_with_gpu()
  return_to(tab, steered(:alone, 59))
  tab.click("Light")
  wait(30s)
  expect hint(tab) == "That's the last candle in the box."
  expect becomes_true(90s, () => tab.is_disabled("Blow out"))
  wait(20s)
  expect hint(tab) == finished
  reload(tab)
  expect hint(tab) == finished
  tab.press("s")
  wait(200ms)
  expect tab.has_text(css(".hint"), "Each band is one evening.")
}

// ## The next candle

test "the flame sinks with its candle, goes out, and comes back on a rose one" {
  set_time_limit(600s)
  tab = open_with_gpu("/")
  watch(tab, 1s)
  expect flame_y(tab) is some(-20..=-8)
  watch(tab, 40s)
  expect flame_y(tab) is some(18..=32)
  expect not is_teal(color_at(tab, 8, 20)) and is_teal(color_at(tab, 8, 56))

  tab.set_gpu_drawing(false)
  tab.click("Next candle")
  expect becomes_true(5s, () => tab.is_visible("Evening 5"))
  watch(tab, 500ms)
  expect flame_y(tab) is none
  watch(tab, 2s)
  expect flame_y(tab) is some(-24..=-10)
  expect is_pink(color_at(tab, 0, 40))
}

test "the next candle has the color that was picked, and the account adds up" {
  set_time_limit(300s)
  tab = open_with_gpu()
  wait(1s)
  expect tab.texts(css("dt")) == ["Unburned", "Burned", "Running", "Set", "All wax"]
  expect weights(tab)[..4].sum() == 240 and weights(tab)[4] == 240

  tab.click("Cobalt")
  expect tab.has_text(css(".hint"), "Cobalt is next.")
  tab.click("Next candle")
  expect becomes_true(5s, () => tab.is_visible("Evening 2"))
  expect weights(tab) is [240, 60..=75, 0, 165..=180, 480]
  watch(tab, 2s)
  expect is_blue(color_at(tab, 0, 40)) and tab.is_visible("Evening 2")
}

// ## Blowing out

test "the keys lean the flame, blow it out in a thread of smoke, and light it again" {
  set_time_limit(300s)
  tab = open_with_gpu()
  wait(1s)
  tab.press("left")
  watch(tab, 400ms)
  expect row_of(tab, -18, -10, -12).any(is_fiery) and not row_of(tab, 0, 18, -12).any(is_fiery)

  tab.press("b")
  watch(tab, 700ms)
  expect flame_y(tab) is none
  expect row_of(tab, -6, 6, -12).any(color => color.b > 70)
  expect tab.has_text(css(".hint"), how_to_light)
  tab.click("Light")
  watch(tab, 2s)
  expect flame_y(tab) is not none
}

test "Blow out, pressed as a new evening begins, leaves its candle whole until it's lit" {
  set_time_limit(900s)
  tab = open_with_gpu()
  tab.press("n")
  expect becomes_true(6s, () => tab.is_visible("Evening 2"))
  tab.press("b")
  watch(tab, 150s)
  expect tab.texts(role(:status)) == ["Evening 2"] and weights(tab) is [240, _, 0, _, 480]
  expect flame_y(tab) is none and is_red(color_at(tab, 0, 10)) and tab.is_visible("Light")
  expect tab.has_text(css(".hint"), how_to_light)

  burned = weights(tab)[1]
  tab.press("b")
  watch(tab, 2s)
  expect flame_y(tab) is not none and weights(tab)[1] > burned
  expect not tab.has_text(css(".hint"), how_to_light)
}

test "Blow out, pressed while the smoke rises, leaves the picked candle waiting for Next candle" {
  set_time_limit(900s)
  tab = open_between_candles()
  tab.press("b")
  wait(100ms)
  expect tab.is_visible("Light") and tab.has_text(css(".hint"), how_to_light)
  watch(tab, 60s)
  expect tab.is_visible("Evening 2") and weights(tab)[0] == 240
  expect flame_y(tab) is none and is_purple(color_at(tab, 0, 10))

  tab.set_gpu_drawing(false)
  tab.press("n")
  expect becomes_true(6s, () => tab.is_visible("Evening 3"))
  watch(tab, 3s)
  expect flame_y(tab) is not none and tab.is_visible("Blow out")
}

test "Blow out, pressed twice between candles, lets the next one light by itself" {
  set_time_limit(900s)
  tab = open_between_candles()
  for label in ["Light", "Blow out"] {
    tab.press("b")
    wait(100ms)
    expect tab.is_visible(label) and tab.is_visible("Evening 1") and tab.is_disabled("Nick the rim")
  }

  expect becomes_true(30s, () => tab.is_visible("Evening 2"))
  watch(tab, 3s)
  expect flame_y(tab) is not none and weights(tab)[0] < 240
}
