import test_tabs { BrowserTab, css, wait }
import ./art/printing { strip_file }
import ./helpers {
  click_dial, click_mouse, dive_holding, dive_on_from, expect_inside, lit, open_page, outline_at,
  plain_dive, point_at_dial, poses_on_strip, practice_cannonball, shows, step_up_for, text_of,
  wait_for_landing, wait_for_takeoff,
}
import ./rules/fall { Fall }
import ./rules/ledge { Launch }
import ./rules/moves { flown }
import ./rules/shape { Shape, stretch, tuck }

with test_tabs

test "the keys alone look back at a pose or a millisecond, and looking changes nothing" {
  set_time_limit(120s)
  tab = practice_cannonball()
  wait(2s)
  expect text_of(tab, ".announcement h2") == "Forward 4 Somersaults"
  expect text_of(tab, ".verdict strong") == "Cannonball! · 0 marks"
  expect text_of(tab, ".marks li:not(:has(del))") == "0 | 0 | 0"
  expect text_of(tab, ".advice") == "Let go at 1.55 s (2.9 m) for Forward 3½ Somersaults, 30 marks."
  (screen, poses) = (tab.screen(), poses_on_strip(tab))

  for _ in 0..12 {
    if not tab.is_focused("Pose 7, at 0.963 s") { tab.press("tab") }
  }

  tab.press("enter")
  expect tab.value("Moment") == "963" and text_of(tab, ".review .time") == "0.963 s"
  expect text_of(tab, ".dial .time") == "0.963 s" and text_of(tab, ".height") == "8.3 m"
  expect outline_at(tab, ".diver") == poses[6] and not tab.is_visible(css(".announcement h2"))

  for _ in 0..37 { tab.press_in("Moment", "right") }
  expect tab.attribute("Moment", "aria-valuetext") == "1.000 s"
  expect text_of(tab, ".height") == "8.1 m"
  expect text_of(tab, ".dial text.active").lower_ascii() == "tuck"
  expect text_of(tab, ".outlook small").lower_ascii() == "open now for"
  expect text_of(tab, ".outlook strong") == "Forward 2½ Somersaults"

  tab.press("end")
  expect tab.screen() == screen and poses_on_strip(tab) == poses
  expect tab.count(css(".pose")) == 12 and tab.count(css(".needle")) == 0
  expect tab.is_disabled("Dive on from here")
}

test "each moment shows her close up as she was then, from the takeoff to the last millisecond" {
  set_time_limit(120s)
  tab = practice_cannonball()
  var fall = Fall(Launch { ledge: :harbor, takeoff: :forward, spin: 8 })
  for ms in [0, 1, 57, 900, 1766] {
    tab.type("Moment", "{ms}")
    fall.play_until(ms, tuck)
    expect shows(tab, ".diver", fall.flight)
    expect tab.attribute(css(".diver"), "transform") == "translate(0.0 0.0) scale(1.1)"
    expect tab.count(css(".afterimages > g")) == fall.poses.size
  }

  // A stretch from the takeoff turns her by 50.5 degrees for each step of spin.
  tab.type("Moment", "0")
  expect tab.attribute(css(".needle"), "transform") == "rotate(403.9)"
  tab.click("Pose 12, at 1.767 s")
  expect tab.value("Moment") == "1767" and tab.is_visible(css(".announcement h2"))
}

test "the next dive, or the way out, can be taken while looking back" {
  set_time_limit(120s)
  tab = practice_cannonball()
  tab.click("Pose 9, at 1.285 s")
  tab.click("Next dive")
  expect text_of(tab, ".height") == "10.0 m" and not tab.is_visible(css("#moment"))
  dive_holding(tab, "down")
  expect tab.value("Moment") == "1767"
  tab.click("Pose 9, at 1.285 s")
  tab.click("Ledges")
  expect text_of(tab, ".announcement h2") == "Forward 3½ Somersaults"
}

test "a contest's dive can't be looked back through" {
  set_time_limit(120s)
  tab = open_page(:contest)
  plain_dive(tab, "Forward", 0)
  expect not tab.is_visible(css("#moment")) and tab.count(css(".strip li button")) == 0
}

test "diving on keeps the fall so far, with its own takeoff and spin, and the result is of it all" {
  set_time_limit(120s)
  tab = practice_cannonball()
  before = poses_on_strip(tab)
  tab.click("Back")
  tab.type("Spin", "2")
  dive_on_from(tab, 1000)
  expect text_of(tab, ".announcement h2") == "Forward 2½ Somersaults"
  expect text_of(tab, ".verdict").ends_with("42° over. She opened 7.3 m above the water.")
  expect text_of(tab, ".award") == "13 marks"
  expect text_of(tab, ".advice") == "Let go at 0.92 s (8.6 m) for Forward 2½ Somersaults, 30 marks."
  tab.click("Save the strip")
  plates = tab.downloads()[0].text().lines().filter(line => line.starts_with("<g "))
  for i, pose in poses_on_strip(tab) {
    expect (pose == before[i]) == (i < 7) and plates[i].contains(pose)
  }

  dive_on_from(tab, 920)
  expect text_of(tab, ".announcement h2") == "Forward 2½ Somersaults"
  expect text_of(tab, ".marks li:not(:has(del))") == "10 | 10 | 10"
  expect text_of(tab, ".advice") == "I can't better that." and tab.count(css(".mark")) == 0

  // A back takeoff at spin 2 turns her by 95.9 degrees.
  tab.click("Next dive")
  tab.click("Jump")
  wait_for_takeoff(tab)
  expect tab.attribute(css(".needle"), "transform") == "rotate(95.9)"
  expect text_of(tab, ".outlook strong") == "Back Dive"
}

test "she hangs still for a second at any pace, and then falls on at the pace that's chosen" {
  set_time_limit(120s)
  (pace, time) = each(("Usual", "1.360 s"), ("Quarter", "1.090 s"))
  tab = practice_cannonball()
  tab.click(pace)
  tab.type("Moment", "1000")
  tucked = outline_at(tab, ".diver")
  tab.click("Dive on from here")
  for _ in 0..10 {
    wait(100ms)
    expect outline_at(tab, ".diver") == tucked and text_of(tab, ".dial .time") == "1.000 s"
    expect tab.attribute(css(".diver"), "transform") == "translate(0.0 0.0) scale(1.1)"
    expect tab.is_disabled("Half") and not tab.is_visible(css("#moment"))
  }

  wait(1s)
  expect text_of(tab, ".dial .time") == time
}

test "a fall that's slowed and wound back is the one that its steering gives straight through" {
  set_time_limit(120s)
  tab = open_page(:practice)
  step_up_for(tab, "Reverse", 9)
  dive_holding(tab, "down")
  for (pace, ms, keys) in [
    ("Usual", 0, "right"), ("Usual", 333, "down"), ("Half", 1501, "left"), ("Half", 1207, ""),
    ("Quarter", 1766, "down"),
  ] {
    tab.click(pace)
    dive_on_from(tab, ms, keys)
  }

  fall = flown(Launch { ledge: :harbor, takeoff: :reverse, spin: 9 }, [
    (333, Shape { tilt: 300 }),
    (1207, tuck),
    (1766, stretch),
    (1767, tuck),
  ])
  tab.click("Save the strip")
  expect tab.downloads()[0].text() == strip_file(fall)
  expect tab.stored(:local, "dive-book") is none
}

test "down steers her and doesn't move the slider, even if it's held before she dives on" {
  set_time_limit(120s)
  tab = open_page(:practice)
  step_up_for(tab, "Forward", 8)
  dive_holding(tab, "left")
  tab.type("Moment", "600")
  tab.key_down("down")
  tab.key_repeat("down")
  expect tab.is_focused("Moment") and tab.value("Moment") == "600"
  tab.click("Dive on from here")
  tab.key_repeat("down")
  expect text_of(tab, ".dial .time") == "0.600 s"
  wait_for_landing(tab)
  tab.key_repeat("down")
  tab.key_up("down")
  expect text_of(tab, ".announcement h2") == "Forward 3 Somersaults, 1½ Twists"
  expect text_of(tab, ".marks li:not(:has(del))") == "0 | 0 | 0" and tab.value("Moment") == "1767"
  expect text_of(tab, ".advice")
    == "Let go at 1.52 s (3.2 m) for Forward 2½ Somersaults, 1½ Twists, 30 marks."

  dive_on_from(tab, 1520)
  expect text_of(tab, ".announcement h2") == "Forward 2½ Somersaults, 1½ Twists"
  expect text_of(tab, ".award") == "30 marks"
}

test "the mouse can take hold as she hangs, but doesn't by having been over the picture" {
  set_time_limit(120s)
  (takes_hold, title) = each((false, "Forward 2½ Somersaults"), (true, "Forward 4 Somersaults"))
  tab = practice_cannonball()
  tab.type("Moment", "1000")
  point_at_dial(tab, -0.9, 0.0)
  expect tab.count(css(".tether")) == 0
  tab.click("Dive on from here")
  if takes_hold { point_at_dial(tab, 0.0, 0.0) }
  wait_for_landing(tab)
  expect text_of(tab, ".announcement h2") == title
}

test "a diver who was never steered is told how long to tuck" {
  set_time_limit(120s)
  tab = open_page(:practice)
  plain_dive(tab, "Forward", 6)
  expect text_of(tab, ".announcement h2") == "Forward Somersault"
  expect text_of(tab, ".award") == "6½ marks"
  expect text_of(tab, ".advice") == "Tuck until 0.19 s (10.4 m) for Forward Somersault, 30 marks."
  plain_dive(tab, "Forward", 5)
  expect text_of(tab, ".announcement h2") == "Forward Dive" and text_of(tab, ".award") == "½ mark"
  expect text_of(tab, ".verdict").ends_with("72° over.")
  expect text_of(tab, ".advice") == "Tuck until 0.35 s (10.4 m) for Forward Somersault, 30 marks."
}

test "a mouse that's left where it lights stretch counts as not steering, unlike one further in" {
  set_time_limit(120s)
  (radius, words, fault, marks, advice) = each(
    (
      0.8,
      "stretch stretch",
      "79° short",
      "Belly flop! · 0 marks",
      "Tuck until 0.59 s (10.1 m) for Forward Dive, 30 marks.",
    ),
    (
      0.7,
      "",
      "56° short",
      "Belly flop! · 1 mark",
      "Let go at 1.69 s (1.1 m) for Forward Dive, 7 marks.",
    ),
  )
  tab = open_page(:practice)
  step_up_for(tab, "Forward", 2)
  click_dial(tab, 0.0, -radius)
  expect lit(tab) == words
  wait_for_landing(tab)
  expect text_of(tab, ".advice") == advice
  expect text_of(tab, ".verdict strong") == marks and text_of(tab, ".verdict").contains(fault)
}

test "a diver who steered is told when to begin the tuck, and can follow that to the marks" {
  set_time_limit(120s)
  tab = practice_cannonball()
  dive_on_from(tab, 1193)
  expect text_of(tab, ".announcement h2") == "Forward 3 Somersaults"
  expect text_of(tab, ".award") == "20 marks"
  expect text_of(tab, ".advice")
    == "Tuck from 1.193 s until 1.24 s (6.2 m) for Forward 3 Somersaults, 30 marks."

  dive_on_from(tab, 1193, "down")
  dive_on_from(tab, 1240)
  expect text_of(tab, ".announcement h2") == "Forward 3 Somersaults"
  expect text_of(tab, ".award") == "30 marks"
}

test "in any window, long advice fits its bar, and covers none of the controls" {
  set_time_limit(240s)
  tab = open_page(:practice, ledge: "Moon Arch")
  step_up_for(tab, "Reverse", 10)
  dive_holding(tab, "right")
  dive_on_from(tab, 1300, "down")
  dive_on_from(tab, 2100)
  expect text_of(tab, ".advice")
    == "Tuck from 2.100 s until 2.23 s (29.4 m) for Reverse 4 Somersaults, 3½ Twists, 30 marks."
  for (width, height) in [(320, 640), (340, 640), (390, 700), (568, 320), (800, 380), (961, 513)] {
    tab.resize(width, height)
    (bar, advice) = (tab.bounding_box(css(".review")), tab.bounding_box(css(".advice")))
    expect bar.y <= advice.y and advice.y + advice.height <= bar.y + bar.height
    expect not tab.bounding_boxes(css(".review :is(input, button)"))
      .any(box => box.overlaps(advice))
  }
}

test "the slider's mark is over the coach's moment, and a press near it goes just there" {
  set_time_limit(120s)
  tab = practice_cannonball()
  (slider, mark) = (tab.bounding_box("Moment"), tab.bounding_box(css(".mark")))
  for (aside, is_caught) in [(-9.0, false), (-3.0, true), (40.0, false), (3.0, true)] {
    tab.point_at("Moment", mark.x + mark.width / 2.0 + aside - slider.x, slider.height / 2.0)
    click_mouse(tab)
    expect (tab.value("Moment") == "1550") == is_caught
    tab.press("home")
  }
}

test "the coach shows her pick whatever is pressed, and it can be dived on from" {
  set_time_limit(120s)
  tab = practice_cannonball()
  dive_on_from(tab, 1200)
  expect text_of(tab, ".announcement h2") == "Forward 3 Somersaults"
  expect text_of(tab, ".verdict").contains("22° short.") and text_of(tab, ".award") == "21½ marks"
  expect text_of(tab, ".advice")
    == "Tuck from 1.200 s until 1.24 s (6.2 m) for Forward 3 Somersaults, 30 marks."

  tab.click("Back")
  tab.click("Show me")
  expect tab.is_visible("The coach is showing you.") and not tab.is_visible("Jump")
  tab.click(css(".picture"))
  tab.key_down("left")
  wait_for_landing(tab)
  tab.key_up("left")
  expect text_of(tab, ".number-line").lower_ascii().starts_with("the coach · no. 106 ")
  expect text_of(tab, ".marks li") == "10 | 10 | 10 | 10 | 10"
  expect text_of(tab, ".verdict").ends_with("She opened 5.1 m above the water.")
  expect text_of(tab, ".advice") == "This is the coach's dive." and not tab.is_visible("Show me")
  expect tab.stored(:local, "dive-book") is none

  dive_on_from(tab, 1200)
  expect text_of(tab, ".number-line").lower_ascii().starts_with("no. 106 ")
  expect text_of(tab, ".award") == "21½ marks" and tab.is_visible("Show me")
}

test "the coach shows her pick at the pace that's chosen, and stops if practice is left" {
  set_time_limit(120s)
  tab = practice_cannonball()
  tab.click("Half")
  tab.type("Moment", "1000")
  tab.click("Show me")
  wait_for_takeoff(tab)
  wait(2s)
  expect text_of(tab, ".dial .time") == "0.360 s" and tab.is_disabled("Usual")
  tab.click("Ledges")
  tab.click("Start a contest")
  wait(15s)
  expect text_of(tab, ".height") == "10.0 m" and tab.is_visible("Jump")
}

// At the slider's far end, she's the last of the poses.
fn expect_her_in_sight_with_the_slider(tab: BrowserTab, width: Int, height: Int) {
  her = tab.bounding_box(css(".diver, .pose:last-of-type"))
  expect_inside(
    [her, tab.bounding_box("Moment"), tab.bounding_box("Dive on from here")],
    width,
    height,
  )
  others = tab.bounding_boxes(css(".review, .banner, .stage button, .announcement > *"))
  expect not others.any(other => other.overlaps(her))
}

test "on a phone either way up, she and the slider stay in sight as it's dragged from end to end" {
  set_time_limit(240s)
  (width, height) = each((390, 700), (800, 380))
  tab = open_page(:practice, ledge: "Moon Arch")
  tab.resize(width, height)
  step_up_for(tab, "Forward", 10)
  dive_holding(tab, "down")
  wait(2s)
  expect text_of(tab, ".announcement h2") == "Forward 9½ Somersaults"
  expect text_of(tab, ".advice") == "Let go at 3.23 s (5.2 m) for Forward 9 Somersaults, 30 marks."
  expect_her_in_sight_with_the_slider(tab, width, height)

  slider = tab.bounding_box("Moment")
  (start, length, y) = (4.0, slider.width - 8.0, slider.height / 2.0)
  tab.finger_down("Moment", start + length, y)
  for tenths in reverse 0..10 {
    tab.finger_move("Moment", start + length * F64(tenths) / 10.0, y)
    expect_her_in_sight_with_the_slider(tab, width, height)
  }

  tab.finger_up()
  expect tab.value("Moment") == "0"
  tab.point_at("Moment", start, y)
  tab.pointer_down()
  for tenths in 1..=10 {
    tab.point_at("Moment", start + length * F64(tenths) / 10.0, y)
    expect_her_in_sight_with_the_slider(tab, width, height)
  }

  tab.pointer_up()
  expect tab.value("Moment") == "3405" and not tab.overflows_horizontally(css("html"))
}

test "no run of clicks and keys breaks practice" {
  set_time_limit(120s)
  tab = practice_cannonball()
  tab.run_random_steps(60)
}
