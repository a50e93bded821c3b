// Looking back through a fall. The rest of the bar is in diving_on.tests and coaching.tests.
import test_tabs { BrowserTab, css, wait }
import ./helpers {
  dive_holding, expect_inside, open_page, outline_at, plain_dive, poses_on_strip,
  practice_cannonball, shows, step_up_for, text_of,
}
import ./rules/fall { Fall }
import ./rules/ledge { Launch }
import ./rules/shape { tuck }

with test_tabs

test "the keys alone look back at a pose or a millisecond, and looking changes nothing" {
  set_time_limit(120s)
  tab = practice_cannonball()
  wait(2s)
  expect text_of(tab, ".announcement h2") == "Forward 4 Somersaults"
  expect text_of(tab, ".verdict strong") == "Cannonball! · 0 marks"
  expect text_of(tab, ".marks li:not(:has(del))") == "0 | 0 | 0"
  expect text_of(tab, ".advice") == "Let go at 1.55 s (2.9 m) for Forward 3½ Somersaults, 30 marks."
  (screen, poses) = (tab.screen(), poses_on_strip(tab))

  for _ in 0..12 {
    if not tab.is_focused("Pose 7, at 0.963 s") { tab.press("tab") }
  }

  tab.press("enter")
  expect tab.value("Moment") == "963" and text_of(tab, ".review .time") == "0.963 s"
  expect text_of(tab, ".dial .time") == "0.963 s" and text_of(tab, ".height") == "8.3 m"
  expect outline_at(tab, ".diver") == poses[6] and not tab.is_visible(css(".announcement h2"))

  for _ in 0..37 { tab.press_in("Moment", "right") }
  expect tab.attribute("Moment", "aria-valuetext") == "1.000 s"
  expect text_of(tab, ".height") == "8.1 m"
  expect text_of(tab, ".dial text.active").lower_ascii() == "tuck"
  expect text_of(tab, ".outlook small").lower_ascii() == "open now for"
  expect text_of(tab, ".outlook strong") == "Forward 2½ Somersaults"

  tab.press("end")
  expect tab.screen() == screen and poses_on_strip(tab) == poses
  expect tab.count(css(".pose")) == 12 and tab.count(css(".needle")) == 0
  expect tab.is_disabled("Dive on from here")
}

test "each moment shows her close up as she was then, from the takeoff to the last millisecond" {
  set_time_limit(120s)
  tab = practice_cannonball()
  var fall = Fall(Launch { ledge: :harbor, takeoff: :forward, spin: 8 })
  for ms in [0, 1, 57, 900, 1766] {
    tab.type("Moment", "{ms}")
    fall.play_until(ms, tuck)
    expect shows(tab, ".diver", fall.flight)
    expect tab.attribute(css(".diver"), "transform") == "translate(0.0 0.0) scale(1.1)"
    expect tab.count(css(".afterimages > g")) == fall.poses.size
  }

  // A stretch from the takeoff turns her by 50.5 degrees for each step of spin.
  tab.type("Moment", "0")
  expect tab.attribute(css(".needle"), "transform") == "rotate(403.9)"
  tab.click("Pose 12, at 1.767 s")
  expect tab.value("Moment") == "1767" and tab.is_visible(css(".announcement h2"))
}

test "the next dive, or the way out, can be taken while looking back" {
  set_time_limit(120s)
  tab = practice_cannonball()
  tab.click("Pose 9, at 1.285 s")
  tab.click("Next dive")
  expect text_of(tab, ".height") == "10.0 m" and not tab.is_visible(css("#moment"))
  dive_holding(tab, "down")
  expect tab.value("Moment") == "1767"
  tab.click("Pose 9, at 1.285 s")
  tab.click("Ledges")
  expect text_of(tab, ".announcement h2") == "Forward 3½ Somersaults"
}

test "a contest's dive can't be looked back through" {
  set_time_limit(120s)
  tab = open_page(:contest)
  plain_dive(tab, "Forward", 0)
  expect not tab.is_visible(css("#moment")) and tab.count(css(".strip li button")) == 0
}

// At the slider's far end, she's the last of the poses.
fn expect_her_in_sight_with_the_slider(tab: BrowserTab, width: Int, height: Int) {
  her = tab.bounding_box(css(".diver, .pose:last-of-type"))
  expect_inside(
    [her, tab.bounding_box("Moment"), tab.bounding_box("Dive on from here")],
    width,
    height,
  )
  others = tab.bounding_boxes(css(".review, .banner, .stage button, .announcement > *"))
  expect not others.any(other => other.overlaps(her))
}

test "on a phone either way up, she and the slider stay in sight as it's dragged from end to end" {
  set_time_limit(240s)
  (width, height) = each((390, 700), (800, 380))
  tab = open_page(:practice, ledge: "Moon Arch")
  tab.resize(width, height)
  step_up_for(tab, "Forward", 10)
  dive_holding(tab, "down")
  wait(2s)
  expect text_of(tab, ".announcement h2") == "Forward 9½ Somersaults"
  expect text_of(tab, ".advice") == "Let go at 3.23 s (5.2 m) for Forward 9 Somersaults, 30 marks."
  expect_her_in_sight_with_the_slider(tab, width, height)

  slider = tab.bounding_box("Moment")
  (start, length, y) = (4.0, slider.width - 8.0, slider.height / 2.0)
  tab.finger_down("Moment", start + length, y)
  for tenths in reverse 0..10 {
    tab.finger_move("Moment", start + length * F64(tenths) / 10.0, y)
    expect_her_in_sight_with_the_slider(tab, width, height)
  }

  tab.finger_up()
  expect tab.value("Moment") == "0"
  tab.point_at("Moment", start, y)
  tab.pointer_down()
  for tenths in 1..=10 {
    tab.point_at("Moment", start + length * F64(tenths) / 10.0, y)
    expect_her_in_sight_with_the_slider(tab, width, height)
  }

  tab.pointer_up()
  expect tab.value("Moment") == "3405" and not tab.overflows_horizontally(css("html"))
}

test "no run of clicks and keys breaks practice" {
  set_time_limit(120s)
  tab = practice_cannonball()
  tab.run_random_steps(60)
}
