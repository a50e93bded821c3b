// Diving on from a moment that's being looked back at.
import test_tabs { css, wait }
import ./art/printing { strip_file }
import ./helpers {
  dive_holding, dive_on_from, open_page, outline_at, point_at_dial, poses_on_strip,
  practice_cannonball, step_up_for, text_of, wait_for_landing, wait_for_takeoff,
}
import ./rules/ledge { Launch }
import ./rules/moves { flown }
import ./rules/shape { Shape, stretch, tuck }

with test_tabs

test "diving on keeps the fall so far, with its own takeoff and spin, and the result is of it all" {
  set_time_limit(120s)
  tab = practice_cannonball()
  before = poses_on_strip(tab)
  tab.click("Back")
  tab.type("Spin", "2")
  dive_on_from(tab, 1000)
  expect text_of(tab, ".announcement h2") == "Forward 2½ Somersaults"
  expect text_of(tab, ".verdict").ends_with("42° over. She opened 7.3 m above the water.")
  expect text_of(tab, ".award") == "13 marks"
  expect text_of(tab, ".advice") == "Let go at 0.92 s (8.6 m) for Forward 2½ Somersaults, 30 marks."
  tab.click("Save the strip")
  plates = tab.downloads()[0].text().lines().filter(line => line.starts_with("<g "))
  for i, pose in poses_on_strip(tab) {
    expect (pose == before[i]) == (i < 7) and plates[i].contains(pose)
  }

  dive_on_from(tab, 920)
  expect text_of(tab, ".announcement h2") == "Forward 2½ Somersaults"
  expect text_of(tab, ".marks li:not(:has(del))") == "10 | 10 | 10"
  expect text_of(tab, ".advice") == "I can't better that." and tab.count(css(".mark")) == 0

  // A back takeoff at spin 2 turns her by 95.9 degrees.
  tab.click("Next dive")
  tab.click("Jump")
  wait_for_takeoff(tab)
  expect tab.attribute(css(".needle"), "transform") == "rotate(95.9)"
  expect text_of(tab, ".outlook strong") == "Back Dive"
}

test "she hangs still for a second at any pace, and then falls on at the pace that's chosen" {
  set_time_limit(120s)
  (pace, time) = each(("Usual", "1.360 s"), ("Quarter", "1.090 s"))
  tab = practice_cannonball()
  tab.click(pace)
  tab.type("Moment", "1000")
  tucked = outline_at(tab, ".diver")
  tab.click("Dive on from here")
  for _ in 0..10 {
    wait(100ms)
    expect outline_at(tab, ".diver") == tucked and text_of(tab, ".dial .time") == "1.000 s"
    expect tab.attribute(css(".diver"), "transform") == "translate(0.0 0.0) scale(1.1)"
    expect tab.is_disabled("Half") and not tab.is_visible(css("#moment"))
  }

  wait(1s)
  expect text_of(tab, ".dial .time") == time
}

test "a fall that's slowed and wound back is the one that its steering gives straight through" {
  set_time_limit(120s)
  tab = open_page(:practice)
  step_up_for(tab, "Reverse", 9)
  dive_holding(tab, "down")
  for (pace, ms, keys) in [
    ("Usual", 0, "right"), ("Usual", 333, "down"), ("Half", 1501, "left"), ("Half", 1207, ""),
    ("Quarter", 1766, "down"),
  ] {
    tab.click(pace)
    dive_on_from(tab, ms, keys)
  }

  fall = flown(Launch { ledge: :harbor, takeoff: :reverse, spin: 9 }, [
    (333, Shape { tilt: 300 }),
    (1207, tuck),
    (1766, stretch),
    (1767, tuck),
  ])
  tab.click("Save the strip")
  expect tab.downloads()[0].text() == strip_file(fall)
  expect tab.stored(:local, "dive-book") is none
}

test "down steers her and doesn't move the slider, even if it's held before she dives on" {
  set_time_limit(120s)
  tab = open_page(:practice)
  step_up_for(tab, "Forward", 8)
  dive_holding(tab, "left")
  tab.type("Moment", "600")
  tab.key_down("down")
  tab.key_repeat("down")
  expect tab.is_focused("Moment") and tab.value("Moment") == "600"
  tab.click("Dive on from here")
  tab.key_repeat("down")
  expect text_of(tab, ".dial .time") == "0.600 s"
  wait_for_landing(tab)
  tab.key_repeat("down")
  tab.key_up("down")
  expect text_of(tab, ".announcement h2") == "Forward 3 Somersaults, 1½ Twists"
  expect text_of(tab, ".marks li:not(:has(del))") == "0 | 0 | 0" and tab.value("Moment") == "1767"
  expect text_of(tab, ".advice")
    == "Let go at 1.52 s (3.2 m) for Forward 2½ Somersaults, 1½ Twists, 30 marks."

  dive_on_from(tab, 1520)
  expect text_of(tab, ".announcement h2") == "Forward 2½ Somersaults, 1½ Twists"
  expect text_of(tab, ".award") == "30 marks"
}

test "the mouse can take hold as she hangs, but doesn't by having been over the picture" {
  set_time_limit(120s)
  (takes_hold, title) = each((false, "Forward 2½ Somersaults"), (true, "Forward 4 Somersaults"))
  tab = practice_cannonball()
  tab.type("Moment", "1000")
  point_at_dial(tab, -0.9, 0.0)
  expect tab.count(css(".tether")) == 0
  tab.click("Dive on from here")
  if takes_hold { point_at_dial(tab, 0.0, 0.0) }
  wait_for_landing(tab)
  expect text_of(tab, ".announcement h2") == title
}
