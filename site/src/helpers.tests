// Steps that the page tests share.
import test_tabs { BoundingBox, BrowserTab, becomes_true, css, open_blank_tab, wait }
import ./art/body { in_flight }
import ./art/diver { pieces_of }
import ./rules/flight { Flight }

pub const picture = ".picture"

pub type Screen = first | contest | practice

// In a contest or in practice, she's waiting on the ledge. `book` is the text that's already saved.
pub fn open_page(
  screen: Screen,
  ledge: Str? = none,
  book: Str? = none,
  is_storage_full: Bool = false,
  has_touch_screen: Bool = false,
) -> BrowserTab {
  tab = open_blank_tab()
  if book is some(text) { tab.store(:local, "dive-book", text) }
  if is_storage_full { tab.set_storage_full(true) }
  if has_touch_screen { tab.add_touch_screen() }
  tab.visit("/")

  // Every frame has to be run, so these tests use few of them.
  tab.set_frame_rate(10)
  if ledge is some(title) { tab.click(title) }
  if screen == :contest { tab.click("Start a contest") }
  if screen == :practice { tab.click("Practice") }
  tab
}

// This puts her back on the ledge at once, even from midair.
pub fn start_practice_again(tab: BrowserTab) {
  tab.click("Ledges")
  tab.click("Practice")
}

pub fn wait_for_takeoff(tab: BrowserTab) {
  expect becomes_true(2s, () => tab.count(css(".needle")) == 1)
}

pub fn wait_for_landing(tab: BrowserTab) {
  expect becomes_true(15s, () => tab.count(css(".pose")) == 12)
}

// The dial's radius is 1 here, and 300 in the picture.
pub fn point_at_dial(tab: BrowserTab, x: F64, y: F64) {
  tab.point_at(css(picture), x * 300.0, y * 300.0)
}

// Presses the mouse's button where it is, and lets go.
pub fn click_mouse(tab: BrowserTab) {
  tab.pointer_down()
  tab.pointer_up()
}

pub fn click_dial(tab: BrowserTab, x: F64, y: F64) {
  point_at_dial(tab, x, y)
  click_mouse(tab)
}

pub fn text_of(tab: BrowserTab, selector: Str) -> Text { tab.texts(css(selector)).join(" | ") }

// The words that are lit on the dial.
pub fn lit(tab: BrowserTab) -> Text { tab.texts(css(".dial text.active")).join(" ").lower_ascii() }

// The outline of her first piece, in the drawing of her that `selector` finds.
pub fn outline_at(tab: BrowserTab, selector: Str) -> Text {
  tab.attribute(css("{selector} path:first-child"), "d") else panic("she isn't in {selector}")
}

pub fn shows(tab: BrowserTab, selector: Str, flight: Flight) -> Bool {
  outline_at(tab, selector) == pieces_of(in_flight(flight))[0].outline
}

pub fn poses_on_strip(tab: BrowserTab) -> List<Text> {
  List.filled_by(12, i => outline_at(tab, ".strip li:nth-child({i + 1})"))
}

// Jumps, holds a key from the takeoff for `time`, and then stretches until she has landed.
pub fn dive(tab: BrowserTab, key: Str, time: Duration) {
  tab.click("Jump")
  wait_for_takeoff(tab)
  tab.key_down(key)
  wait(time)
  tab.key_up(key)
  wait_for_landing(tab)
}

// Jumps, and holds keys such as "down left" from before the takeoff until she has landed.
pub fn dive_holding(tab: BrowserTab, keys: Str) {
  tab.click("Jump")
  for key in keys.words() { tab.key_down(key) }
  wait_for_landing(tab)
  for key in keys.words() { tab.key_up(key) }
}

// The dial's rim is drawn with the milliseconds that are left, and those of the whole fall.
fn time_fallen(tab: BrowserTab) -> Int {
  rim = tab.attribute(css(".time-left"), "stroke-dasharray") else panic("there's no dial")
  [left, whole] = rim.words().list().filter_map(word => word.to_int()) else panic("a bad rim")
  whole - left
}

// Lets her fall until just `ms` after the takeoff. The last frames are under a millisecond each.
pub fn fall_until(tab: BrowserTab, ms: Int) {
  wait_for_takeoff(tab)
  while time_fallen(tab) < ms - 72 { wait(100ms) }
  tab.set_frame_rate(100)
  while time_fallen(tab) < ms - 8 { wait(10ms) }
  tab.set_frame_rate(500)
  while time_fallen(tab) < ms { wait(2ms) }
  tab.set_frame_rate(10)
  expect time_fallen(tab) == ms
}

pub fn step_up_for(tab: BrowserTab, takeoff: Str, spin: Int) {
  if tab.is_visible("Next dive") { tab.click("Next dive") }
  tab.click(takeoff)
  tab.type("Spin", "{spin}")
}

// She stretches all the way, so each step of spin turns a forward takeoff by 50.5 degrees.
pub fn plain_dive(tab: BrowserTab, takeoff: Str, spin: Int) {
  step_up_for(tab, takeoff, spin)
  dive(tab, "up", 0s)
}

pub fn jump_tucked(tab: BrowserTab, takeoff: Str, spin: Int) {
  step_up_for(tab, takeoff, spin)
  tab.click("Jump")
  tab.key_down("down")
}

// Ends a tuck that down is holding, just `ms` after the takeoff.
pub fn let_go_at(tab: BrowserTab, ms: Int) {
  fall_until(tab, ms)
  tab.key_up("down")
}

// Jumps, tucks until just `ms` after the takeoff, and then stretches until she has landed.
pub fn dive_tucked_until(tab: BrowserTab, takeoff: Str, spin: Int, ms: Int) {
  jump_tucked(tab, takeoff, spin)
  let_go_at(tab, ms)
  wait_for_landing(tab)
}

// At the harbor these score 30, 36, 51 and 51, which is 168.
pub const easy_four = [("Forward", 0), ("Back", 0), ("Inward", 4), ("Reverse", 4)]

pub fn after_the_easy_four(ledge: Str? = none) -> BrowserTab {
  tab = open_page(:contest, ledge: ledge)
  for (takeoff, spin) in easy_four { plain_dive(tab, takeoff, spin) }
  tab
}

// The dive that several of the practice tests begin with. It's a cannonball with no marks.
pub fn practice_cannonball() -> BrowserTab {
  tab = open_page(:practice)
  step_up_for(tab, "Forward", 8)
  dive_holding(tab, "down")
  tab
}

// Winds the fall back to `ms`, and holds keys such as "down left", or none, until she has landed.
pub fn dive_on_from(tab: BrowserTab, ms: Int, keys: Str = "") {
  tab.type("Moment", "{ms}")
  tab.click("Dive on from here")
  for key in keys.words() { tab.key_down(key) }
  wait_for_landing(tab)
  for key in keys.words() { tab.key_up(key) }
}

// These are phones both ways up, a tablet, and small windows on each side of the layout's limits.
// Each has a key that scrolls the page in midair.
pub const windows = [
  (568, 320, "home"), (667, 280, "end"), (800, 380, "end"), (1100, 500, "home"), (340, 640, "end"),
  (375, 553, "home"), (390, 700, "end"), (768, 1024, "home"), (640, 480, "end"), (900, 700, "home"),
  (961, 513, "end"), (1024, 700, "home"), (1280, 673, "home"),
]

pub fn expect_inside(boxes: [BoundingBox], width: Int, height: Int) {
  for box in boxes {
    expect box.x >= 0.0 and box.x + box.width <= F64(width)
    expect box.y >= 0.0 and box.y + box.height <= F64(height)
  }
}

// The page scrolls by whole pixels, and the picture's edges fall between them.
pub fn expect_picture_in_sight(tab: BrowserTab, window_height: Int) {
  stage = tab.bounding_box(css(".stage"))
  expect stage.y >= -1.0 and stage.y + stage.height <= F64(window_height + 1)
}

// The noun is in the text after a number, and is singular just if that's a half or one.
pub fn expect_agreement(text: Str, noun: Str) {
  words = text.replace(",", "").words().list()
  at = words.find_where(word => word.starts_with(noun)) else panic("{text} has no {noun}")
  expect words[at] == (if words[at - 1] is "½" | "1" { "{noun}" } else { "{noun}s" })
}
