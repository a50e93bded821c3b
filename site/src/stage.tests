import test_tabs { BrowserTab, css }
import ./art/geometry { Point, heading }
import ./helpers {
  Screen, dive_holding, expect_inside, fall_until, lit, open_page, picture, start_practice_again,
  step_up_for, text_of, wait_for_landing, wait_for_takeoff,
}

with test_tabs

// A test's mouse has no middle button, which is number 1.
expect [0, 1, 2].map(button => asks_to_jump(button, Point {})) == [true, false, false]

// How many pixels the page is scrolled down.
fn scrolled(tab: BrowserTab) -> F64 { -tab.bounding_box(css("main")).y }

// The test's browser scrolls the picture into sight first, and this returns how far.
fn put_finger(tab: BrowserTab, x: F64, y: F64) -> F64 {
  tab.finger_down(css(picture), x, y)
  scrolled(tab)
}

test "on a phone or a tablet, a swipe beside the dial brings the takeoff and the spin into sight" {
  set_time_limit(120s)
  (width, height) = each((800, 380), (667, 375), (375, 550), (768, 950))
  (screen, labels) = each(
    (Screen.contest, ["dive 1 of 5", "dive 2 of 5"]),
    (Screen.practice, ["practice", "practice"]),
  )
  tab = open_page(screen, has_touch_screen: true)
  tab.resize(width, height)
  for i, label in labels {
    if i > 0 {
      tab.click("Jump")
      wait_for_landing(tab)
      tab.click("Next dive")
    }

    tab.finger_down(css(picture), -420.0, 420.0)
    tab.finger_move(css(picture), -420.0, -420.0)
    tab.finger_up()
    expect_inside([tab.bounding_box("Forward"), tab.bounding_box("Spin")], width, height)
    expect text_of(tab, ".banner small").lower_ascii() == label and tab.is_visible("Jump")
  }
}

test "a finger jumps and steers from the dial, or steers from beside it, and doesn't scroll" {
  set_time_limit(120s)
  tab = open_page(:contest, has_touch_screen: true)
  tab.resize(800, 380)
  step_up_for(tab, "Forward", 9)
  var start = put_finger(tab, 0.0, 0.0)
  fall_until(tab, 1310)
  tab.finger_move(css(picture), 0.0, -300.0)
  expect scrolled(tab) == start
  wait_for_landing(tab)
  tab.finger_up()
  expect text_of(tab, ".sheet .title") == "Forward 3½ Somersaults"

  tab.tap("Next dive")
  tab.tap("Jump")
  wait_for_takeoff(tab)
  start = put_finger(tab, -450.0, 0.0)
  tab.finger_move(css(picture), -450.0, -60.0)  // This is 20 pixels.
  expect lit(tab) == "twist" and scrolled(tab) == start
}

// These are her, the dial's zones and words, both sides of its rim, the ruler, the sky and the sea.
fn places() -> List<Point> {
  var all: List<Point> = [Point {}, Point { x: 450.0 }, Point { x: -1000.0, y: 400.0 }]
  for degrees in [0.0, 135.0, 270.0] {
    for radius in [240.0, 294.0, 312.0] { all.push(heading(degrees, radius)) }
  }

  all
}

// Slides a finger up from `place`, where it came down with the page scrolled by `start`. It has to
// steer her or scroll the page, and never both. Returns whether it steered.
fn swipe_steers(tab: BrowserTab, place: Point, start: F64) -> Bool {
  tab.finger_move(css(picture), place.x, place.y - 150.0)
  is_steering = tab.count(css(".tether")) == 1
  expect if is_steering { scrolled(tab) == start } else { scrolled(tab) > start }
  tab.finger_up()
  is_steering
}

fn practice_on_a_phone() -> BrowserTab {
  tab = open_page(:practice, has_touch_screen: true)
  tab.resize(800, 380)
  tab
}

test "on the ledge, a finger on the dial makes her jump and steers, and any other scrolls" {
  set_time_limit(120s)
  tab = practice_on_a_phone()
  for place in places() {
    is_on_dial = place.length() <= 300.0
    expect swipe_steers(tab, place, put_finger(tab, place.x, place.y)) == is_on_dial
    expect tab.is_visible("Jump") != is_on_dial
    start_practice_again(tab)
  }
}

test "once she has jumped or hangs, a finger anywhere on the picture steers and doesn't scroll" {
  set_time_limit(120s)
  phase = each(playback.Phase.winding_up, :falling, :hanging)
  tab = practice_on_a_phone()
  if phase == :hanging {
    dive_holding(tab, "")
    tab.type("Moment", "500")
    tab.click("Dive on from here")
  } else {
    tab.click("Jump")
  }

  if phase == :falling { wait_for_takeoff(tab) }
  for place in places() {
    expect swipe_steers(tab, place, put_finger(tab, place.x, place.y))
  }
}

test "a finger that has rested on the picture since before she jumped steers and doesn't scroll" {
  set_time_limit(120s)
  tab = practice_on_a_phone()
  for place in places() {
    start = put_finger(tab, place.x, place.y)
    if tab.is_visible("Jump") { tab.press_in("Jump", "enter") }
    wait_for_takeoff(tab)
    expect swipe_steers(tab, place, start)
    start_practice_again(tab)
  }
}
