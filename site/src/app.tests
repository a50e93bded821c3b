import test_tabs { BrowserTab, css, open_tab, wait }
import ./helpers {
  dive_holding, dive_on_from, expect_picture_in_sight, open_page, outline_at, plain_dive,
  point_at_dial, practice_cannonball, step_up_for, text_of, wait_for_landing, wait_for_takeoff,
}

with test_tabs

test "the first screen shows the coach's dive" {
  tab = open_tab("/")
  expect tab.count(css(".pose")) == 12

  // She lands 2.65 m out and 10.01 m down, and the view's scale is 0.637.
  first = tab.attribute(css(".pose:first-of-type"), "transform") else ""
  last = tab.attribute(css(".pose:last-of-type"), "transform") else ""
  expect first.starts_with("translate(-154.4 -340.8)") and last.starts_with("translate(14.4 297.1)")
}

test "she waits on the ledge until she's told to jump, and then falls" {
  set_time_limit(120s)
  tab = open_page(:contest)
  wait(3s)
  expect tab.texts(css(".height")) == ["10.0 m"] and tab.count(css(".pose")) == 0
  expect tab.attribute(css(".ruler text", text: "10"), "y") == "8"
  tab.click("Jump")
  wait_for_takeoff(tab)
  wait(4s)

  // That is 1.44 seconds of her time, and 10 + 3t - 4.905t² is 4.149.
  expect tab.texts(css(".height")) == ["4.1 m"]
  expect tab.attribute(css(".time-left"), "stroke-dasharray") == "327 1767"
  wait_for_landing(tab)
}

// With a spin of 6 she turns 171.4 degrees a second, for 1.767 seconds.
test "the needle points where her head would land, and turns the way that she does" {
  (takeoff, angle) = each(("Forward", "302.9"), ("Reverse", "-272.6"))
  tab = open_page(:contest)
  tab.click(takeoff)
  tab.click("Jump")
  wait_for_takeoff(tab)
  expect tab.attribute(css(".needle"), "transform") == "rotate({angle})"
}

test "her drawing changes with her shape, but its center stays on the same path" {
  set_time_limit(120s)
  var drawings = Set<Text>()
  for key in ["up", "down", "left"] {
    tab = open_page(:contest)
    tab.click("Jump")
    tab.key_down(key)
    wait_for_takeoff(tab)
    wait(2500ms)

    // After 0.9 seconds her center is 1.35 m out and 9.727 m up, and the camera is on it.
    expect tab.attribute(css(".world"), "transform") == "translate(-148.5 1070.0) scale(1.1000)"
    expect tab.attribute(css(".diver"), "transform") == "translate(0.0 0.0) scale(1.1)"
    drawings.add(outline_at(tab, ".diver"))
    tab.close()
  }

  expect drawings.size == 3
}

test "the first dive in README.md goes as it says" {
  set_time_limit(120s)
  tab = open_page(:practice)
  tab.type("Spin", "8")
  tab.key_down("down")
  tab.click("Jump")
  wait_for_landing(tab)
  tab.key_up("down")
  result = ".announcement :is(h2, .verdict strong)"
  expect text_of(tab, result) == "Forward 4 Somersaults | Cannonball! · 0 marks"
  expect text_of(tab, ".advice") == "Let go at 1.55 s (2.9 m) for Forward 3½ Somersaults, 30 marks."

  dive_on_from(tab, 1550)
  expect text_of(tab, result) == "Forward 3½ Somersaults | A rip entry · 30 marks"

  for button in ["Ledges", "Start a contest"] { tab.click(button) }
  step_up_for(tab, "Inward", 4)
  dive_holding(tab, "")
  expect text_of(tab, ".sheet :is(.title, small, .points)")
    == "Inward Dive | 30 marks × 1.7 | 51.00"
}

test "the page fits a small phone" {
  tab = open_tab("/")
  tab.resize(340, 640)
  tab.click("Moon Arch")
  expect not tab.overflows_horizontally(css("html"))
  expect 0.0 <= tab.bounding_box("Start a contest").y < 600.0
  tab.click("Start a contest")
  expect not tab.overflows_horizontally(css("html")) and text_of(tab, ".height") == "48.0 m"
}

test "no run of clicks and keys breaks the page" {
  set_time_limit(120s)
  tab = open_page(:contest)
  tab.run_random_steps(60)
}

// Below 960 pixels the panel goes under the picture, and the page scrolls.
test "holding down for a tuck before she jumps doesn't leave her out of sight" {
  set_time_limit(120s)
  tab = open_page(:contest)
  tab.resize(900, 700)
  tab.key_down("down")
  for _ in 0..15 { tab.key_repeat("down") }
  wait(1s)
  tab.press("space")
  wait_for_takeoff(tab)
  expect tab.bounding_box(css(".diver")).y >= 0.0
}

test "up and down change nothing that's set before a dive, whichever control has the focus" {
  set_time_limit(120s)
  is_practice = each(false, true)
  tab = if is_practice { practice_cannonball() } else { open_page(:contest) }
  if is_practice { tab.type("Moment", "600") }
  screen = tab.screen()
  var sliders_tried = Set<Text>()
  for _ in 0..tab.count(css("a, button, input, select, [tabindex]")) + 1 {
    tab.press("tab")
    if tab.count(css("input:focus")) == 1 { sliders_tried.add(tab.name_of(css("input:focus"))) }
    for key in ["down", "up"] {
      tab.press(key)
      expect tab.screen() == screen
    }
  }

  expect sliders_tried.size == tab.count(css("input"))
}

fn is_dial_in_sight(tab: BrowserTab, window_height: Int) -> Bool {
  dial = tab.bounding_box(css(".dial .face"))
  dial.y >= 0.0 and dial.y + dial.height <= F64(window_height)
}

// Opens the page in a window of that size, and plays until it has `button`.
fn open_as_far_as(button: Str, width: Int, height: Int) -> BrowserTab {
  tab = open_page(:first)
  tab.resize(width, height)
  if button is "Jump" | "New contest" { tab.click("Start a contest") }
  if button == "New contest" {
    for _ in 0..5 { plain_dive(tab, "Forward", 0) }
  } else if button is "Show me" | "Dive on from here" {
    tab.click("Practice")
    plain_dive(tab, "Forward", 6)
    tab.type("Moment", "1000")
  }

  wait(2s)
  tab
}

// Gives `button` the focus, scrolls to the foot of the page, and presses Enter.
fn press_from_the_foot(tab: BrowserTab, button: Str) {
  tab.focus(button)
  tab.press("end")
  wait(1s)
  expect tab.bounding_box(css(".picture")).y < -200.0
  tab.press("enter")
}

test "a button that starts a dive brings it into sight, however far the page was scrolled" {
  set_time_limit(120s)
  (width, height) = each((390, 700), (740, 340))
  button = each("Watch the coach", "Jump")
  tab = open_as_far_as(button, width, height)
  press_from_the_foot(tab, button)
  wait_for_takeoff(tab)
  expect is_dial_in_sight(tab, height)
}

test "the other buttons that need the picture bring the whole of it into sight too" {
  set_time_limit(240s)
  (width, height) = each((800, 380), (390, 700))
  button = each("Practice", "Show me", "Dive on from here", "New contest")
  tab = open_as_far_as(button, width, height)
  press_from_the_foot(tab, button)
  expect_picture_in_sight(tab, height)
}

test "starting a contest, or a press on the dial, leaves the page where it was scrolled" {
  set_time_limit(120s)
  tab = open_as_far_as("Start a contest", 800, 380)
  press_from_the_foot(tab, "Start a contest")
  expect tab.bounding_box(css(".picture")).y < -100.0

  point_at_dial(tab, 0.0, 0.0)
  tab.scroll_by(css(".picture"), 0.0, 60.0)
  wait(1s)
  top = tab.bounding_box(css(".picture")).y
  expect top < 0.0 and tab.is_visible("Jump")
  tab.pointer_down()
  wait_for_takeoff(tab)
  expect tab.bounding_box(css(".picture")).y == top
}

test "no key that she's played with scrolls her out of sight in midair" {
  set_time_limit(120s)
  uses_mouse = each(false, true)
  tab = open_page(:contest)
  tab.resize(900, 700)
  if uses_mouse { tab.click(css(".picture")) } else { tab.press("space") }
  wait_for_takeoff(tab)
  for key in ["down", "up", "left", "right", "enter", "space"] {
    for _ in 0..6 { tab.press(key) }
    wait(300ms)
    expect is_dial_in_sight(tab, 700)
  }

  // A button still gets its space.
  tab.press_in("Sound", "space")
  expect tab.attribute("Sound", "aria-pressed") == "true"
}

test "on a phone, her height stays clear of the ruler's numbers as she falls" {
  set_time_limit(120s)
  tab = open_page(:contest, ledge: "Moon Arch")
  tab.resize(390, 700)
  tab.click("Jump")
  wait_for_takeoff(tab)
  for _ in 0..50 {
    height = tab.bounding_box(css(".height"))
    expect not tab.bounding_boxes(css(".ruler text")).any(number => number.overlaps(height))
    wait(100ms)
  }
}

// The ruler slides up past the dial, so the two are only ever apart if they're in separate columns.
test "in any window, the dial's words are to the left of the ruler's, and clear of one another" {
  set_time_limit(120s)
  tab = open_page(:contest, ledge: "Moon Arch")
  for (width, height) in [(340, 640), (390, 700), (800, 380), (900, 700), (1280, 800)] {
    tab.resize(width, height)
    (words, numbers) =
      (tab.bounding_boxes(css(".dial text")), tab.bounding_boxes(css(".ruler text")))
    for i, word in words {
      expect numbers.all(number => word.x + word.width + 2.0 <= number.x)
      expect not words[..i].any(other => other.overlaps(word))
    }
  }
}
