// The page as a whole. Its other tests are in page/, with a file for each subject.
import test_tabs { BrowserTab, becomes_true, css, open_tab, wait }
import ./commands
import ./page/pixels { bands_along, color_at, is_ivory, is_red, is_teal, is_yellow, row_of }
import ./page/visitor {
  Mishap, first_visit, hint, in_entry, names, open_with_gpu, suffer, watch, weights,
}

with test_tabs

// ## README.md's example

test "a first mound is made just as README.md says" {
  set_time_limit(900s)
  tab = first_visit()
  tab.resize(1100, 700)
  expect tab.is_visible("Evening 4")
  tab.click("Plum")
  wait(200ms)
  expect hint(tab).ends_with("Plum is next.")

  tab.point_at(css("canvas"), 750.0, 150.0)
  tab.pointer_down()
  wait(8s)
  for evening in 5..=7 {
    tab.press("n")
    expect becomes_true(6s, () => tab.is_visible("Evening {evening}"))
  }

  tab.pointer_up()
  tab.press("s")
  watch(tab, 3s)
  expect tab.attribute(css(".legend li:last-child"), "aria-label") == "Evening 7: Crimson"

  // The colors are read with the flame out, and just below the dashes.
  tab.press("b")
  watch(tab, 1s)
  expect bands_along(tab, 180) is [.., "teal", "plum", "ivory"]
}

// ## The address

test "an address asks for up to twenty earlier evenings, and nonsense gets the usual three" {
  set_time_limit(900s)
  (asked, shown) = each(("-2", 1), ("many", 4), ("9999", 21))
  tab = open_with_gpu("/?evenings={asked}")
  wait(500ms)
  expect tab.is_visible("Evening {shown}") and weights(tab)[4] == 240 * shown
}

test "an address with no whole number of evenings still starts another bottle" {
  set_time_limit(600s)
  tab = open_with_gpu("/?evenings=1")
  wait(500ms)
  for asked in ["", "2.5"] {
    tab.visit("/?evenings={asked}")
    wait(500ms)
    expect tab.is_visible("Evening 4") and tab.is_enabled("Nick the rim") and weights(tab)[4] == 960
    expect tab.address() == "/"
  }

  tab.click("Shelf")
  expect tab.texts(css(".shelf h3")) == names([3, 2, 1])
  expect tab.texts(in_entry(3, ".badge")) == ["On the table"]
  expect tab.has_text(in_entry(2, "p"), "Evening 4 ·")
    and tab.has_text(in_entry(1, "p"), "Evening 2 ·")
}

// ## The GPU

test "a browser with no GPU is told what's missing" {
  expect open_tab("/").is_visible("This page needs WebGPU.")
}

test "a teal candle stands on the drips of three earlier evenings, even after the GPU is lost" {
  set_time_limit(300s)
  tab = open_with_gpu("/")
  for _ in 0..2 {
    watch(tab, 3s)
    expect row_of(tab, -8, 8, 50).all(is_teal)
    expect not is_teal(color_at(tab, 22, 50))
    shoulder = row_of(tab, -46, 46, 124) + row_of(tab, -46, 46, 136)
    expect shoulder.any(is_ivory) and shoulder.any(is_red) and shoulder.any(is_yellow)
    tab.lose_gpu(missing_for: 1s)
  }
}

// A hidden tab gets no frames, so it may see both ends of a loss, or one, or neither.
test "the bottle and the view outlast a lost GPU, whenever the tab is hidden and shown" {
  set_time_limit(600s)
  mishaps: List<Mishap> = each(
    [:lose_gpu, :regain_gpu],
    [:hide, :lose_gpu, :regain_gpu, :show],
    [:hide, :lose_gpu, :show, :regain_gpu],
    [:lose_gpu, :hide, :regain_gpu, :show],
    [:lose_gpu, :hide, :regain_gpu, :lose_gpu, :regain_gpu, :show],
  )
  tab = open_with_gpu("/?evenings=1")
  for key in ["s", "z"] { tab.press(key) }
  wait(1s)
  for mishap in mishaps { suffer(tab, mishap) }

  burned = weights(tab)[1]
  wait(3s)
  expect tab.is_visible("Evening 2") and weights(tab)[1] > burned
  expect tab.count(css(".legend li")) == 2 and tab.is_visible("Sit back")

  for key in ["s", "z"] { tab.press(key) }
  watch(tab, 2s)
  expect row_of(tab, -46, 46, 124).any(is_ivory)
}

// ## The keys

test "every key is named by the hint, or by the tooltip of a button" {
  set_time_limit(300s)
  tab = open_with_gpu()
  wait(500ms)
  for command in commands.all {
    if ["left", "right", "up", "down"].has(command.keys) {
      expect tab.has_text(css(".hint"), "arrow keys")
    } else {
      expect tab.count(css("button[data-tip-keys={command.keys.upper_ascii()}]")) == 1
    }
  }
}

fn buttons(tab: BrowserTab) -> Text {
  tab.screen().lines().filter(line => line.starts_with("[")).join(" ")
}

test "a key that's held down never undoes its own press" {
  set_time_limit(300s)
  tab = open_with_gpu()
  wait(1s)
  first = buttons(tab)
  for command in commands.all {
    tab.key_down(command.keys)
    wait(200ms)
    pressed = buttons(tab)
    tab.key_repeat(command.keys)
    wait(200ms)
    tab.key_up(command.keys)
    expect buttons(tab) == pressed
  }

  expect buttons(tab) != first
}
