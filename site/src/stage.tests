import test_tabs { BrowserTab, css, wait }
import ./helpers {
  expect_inside, fall_until, lit, open_on_touch_screen, picture, step_up_for, text_of,
  wait_for_landing, wait_for_takeoff,
}

with test_tabs

// How many pixels the page is scrolled down.
fn scrolled(tab: BrowserTab) -> F64 { -tab.bounding_box(css("main")).y }

// The test's browser scrolls the picture into sight first, and this returns how far.
fn put_finger(tab: BrowserTab, x: F64, y: F64) -> F64 {
  tab.finger_down(css(picture), x, y)
  scrolled(tab)
}

test "on a phone or a tablet, a swipe beside the dial brings the takeoff and the spin into sight" {
  set_time_limit(120s)
  (width, height) = each((800, 380), (667, 375), (375, 550), (768, 950))
  (button, labels) = each(
    ("Start a contest", ["dive 1 of 5", "dive 2 of 5"]),
    ("Practice", ["practice", "practice"]),
  )
  tab = open_on_touch_screen(button)
  tab.resize(width, height)
  for i, label in labels {
    if i > 0 {
      tab.click("Jump")
      wait_for_landing(tab)
      tab.click("Next dive")
    }

    tab.finger_down(css(picture), -420.0, 420.0)
    tab.finger_move(css(picture), -420.0, -420.0)
    tab.finger_up()
    expect_inside([tab.bounding_box("Forward"), tab.bounding_box("Spin")], width, height)
    expect text_of(tab, ".banner small").lower_ascii() == label and tab.is_visible("Jump")
  }
}

test "a finger jumps and steers from the dial, or steers from beside it, and doesn't scroll" {
  set_time_limit(120s)
  tab = open_on_touch_screen()
  tab.resize(800, 380)
  step_up_for(tab, "Forward", 9)
  var start = put_finger(tab, 0.0, 0.0)
  wait_for_takeoff(tab)
  fall_until(tab, 1310)
  tab.finger_move(css(picture), 0.0, -300.0)
  expect scrolled(tab) == start
  wait_for_landing(tab)
  tab.finger_up()
  expect text_of(tab, ".sheet .title") == "Forward 3½ Somersaults"

  tab.tap("Next dive")
  tab.tap("Jump")
  wait_for_takeoff(tab)
  start = put_finger(tab, -450.0, 0.0)
  tab.finger_move(css(picture), -450.0, -60.0)  // This is 20 pixels.
  expect lit(tab) == "twist" and scrolled(tab) == start
}
