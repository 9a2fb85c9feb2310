// What a visitor does and reads on the page. The page's tests share these steps.
import bytes
import test_tabs { BrowserTab, becomes_true, css, open_blank_tab, role, wait }
import ../parcel { Parcel, bytes_of }
import ../sealed { seal, unseal }
import ../world { Standing, World }

// ## Arriving

// At this size a pixel is a millimeter. Ten frames a second are enough to keep the world on time.
pub fn blank_tab_with_gpu(has_touch: Bool = false) -> BrowserTab {
  tab = open_blank_tab()
  tab.add_gpu()
  if has_touch { tab.add_touch_screen() }
  tab.resize(480, 483)
  tab.set_frame_rate(10)
  tab.set_gpu_drawing(false)
  tab
}

pub fn open_with_gpu(address: Str = "/?evenings=0", has_touch: Bool = false) -> BrowserTab {
  tab = blank_tab_with_gpu(has_touch: has_touch)
  tab.visit(address)
  tab
}

pub fn first_visit() -> BrowserTab {
  tab = open_with_gpu("/")
  wait(500ms)
  tab
}

pub fn reload(tab: BrowserTab) {
  tab.reload()
  tab.set_gpu_drawing(false)
  wait(500ms)
}

// The GPU is slow in a test, so only the last frames are drawn.
pub fn watch(tab: BrowserTab, time: Duration) {
  tab.set_gpu_drawing(false)
  wait(time)
  tab.set_gpu_drawing(true)
  wait(200ms)
}

// ## The words

// The page's figures in tenths of a gram: unburned, burned, running, set and all.
pub fn weights(tab: BrowserTab) -> List<Int> {
  tab.texts(css("dd"))
    .map(it => it.replace(".", "").replace(" g", "").to_int() else panic("it's a weight"))
}

pub fn hint(tab: BrowserTab) -> Text { tab.texts(css(".hint")).join("\n") }

pub const how_to_light = "Press Light (the flame button) or B to light the candle."

pub const not_kept = "This bottle isn't being kept"

// ## Burning candles

// Where the top of a new candle is in a tab of that size, until a large mound makes the view draw
// back.
pub const origin_x = 240.0
pub const origin_y = 159.0

// x is from the bottle's axis, and y is the sheet's.
pub fn point_at(tab: BrowserTab, x: F64, y: F64) {
  tab.point_at(css("canvas"), origin_x + x, origin_y + y)
}

// Steers one candle's wax to the right, and hurries it to its end.
pub fn burn_to_the_right(tab: BrowserTab, next_evening: Int) {
  point_at(tab, 160, 52)
  tab.pointer_down()
  tab.press("n")
  expect becomes_true(6s, () => tab.is_visible("Evening {next_evening}"))
  tab.pointer_up()
}

pub fn hurry_to(tab: BrowserTab, last_evening: Int) {
  while not tab.is_visible("Evening {last_evening}") {
    before = tab.texts(role(:status))
    tab.press("n")
    expect becomes_true(6s, () => tab.texts(role(:status)) != before)
  }
}

// A candle that has just arrived is blown out before its first drip.
pub fn blow_out_and_slice(tab: BrowserTab) {
  wait(1300ms)
  tab.click("Blow out")
  tab.resize(1100, 700)
  tab.click("Slice")
  watch(tab, 3s)
}

// ## The shelf

pub fn names(numbers: [Int]) -> List<Text> { numbers.map(number => "Bottle {number}") }

pub fn names_on_shelf(tab: BrowserTab) -> List<Text> {
  tab.click("Shelf")
  listed = tab.texts(css(".shelf h3"))
  tab.click("Close")
  listed
}

// A part of a bottle's entry on the open shelf.
pub fn in_entry(number: Int, part: Str, text: Str? = none) -> Text {
  css(".shelf li:has([aria-label='Bottle {number}']) {part}", text: text)
}

pub fn start_another(tab: BrowserTab) {
  tab.click("New bottle")
  wait(600ms)
}

pub fn put_on_table(tab: BrowserTab, number: Int) {
  tab.click("Shelf")
  tab.click(in_entry(number, "button", "Put on the table"))
  wait(600ms)
}

pub fn throw_away(tab: BrowserTab, number: Int, answer: Str = "Throw it away") {
  tab.click("Shelf")
  tab.click(in_entry(number, "button", "Throw away"))
  tab.click(answer)
  tab.click("Close")
}

// ## The browser's storage

pub fn kept_bytes(tab: BrowserTab, number: Int) -> List<u8> {
  (tab.stored_file("bottle/{number}") else panic("it's kept")).body
}

pub fn store_as(tab: BrowserTab, number: Int, kept: World) {
  tab.store_file("bottle/{number}", bytes_of(kept))
}

// Puts a bottle in the place of Bottle 1, which is quicker than burning it in the page.
pub fn return_to(tab: BrowserTab, kept: World) {
  wait(500ms)
  store_as(tab, 1, kept)
  reload(tab)
}

pub type Damage = cut_short | one_microgram_too_many

pub fn damage(tab: BrowserTab, number: Int, kind: Damage) -> List<u8> {
  whole = kept_bytes(tab, number)
  var contents = bytes.try_decode<Parcel>(whole) else panic("it's sound")
  var standing = unseal<Standing>(contents.standing) else panic("it's sound")
  standing.burned += 1
  contents.standing = seal(standing)
  damaged: List<u8> = match kind {
    :cut_short => whole[..whole.size / 2]
    :one_microgram_too_many => bytes.encode(contents)
  }

  tab.store_file("bottle/{number}", damaged)
  damaged
}

// ## The browser's GPU

pub type Mishap = hide | show | lose_gpu | regain_gpu

pub fn suffer(tab: BrowserTab, mishap: Mishap) {
  match mishap {
    :hide => tab.hide()
    :show => tab.show()
    :lose_gpu => tab.lose_gpu(missing_for: 1s)
    :regain_gpu => wait(3s)
  }

  wait(200ms)
}
