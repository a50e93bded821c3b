import test_tabs { BrowserTab, css, wait }
import ./art/body { in_flight }
import ./art/diver { pieces_of }
import ./helpers {
  dive_holding, open_on_ledge, open_practice, plain_dive, poses_on_strip, practice_cannonball,
  step_up_for, text_of, wait_for_takeoff,
}
import ./rules/fall { Fall }
import ./rules/ledge { Launch }
import ./rules/shape { tuck }

with test_tabs

fn drawing(tab: BrowserTab) -> Text? { tab.attribute(css(".diver path:first-child"), "d") }

test "the keys alone look back at a pose or a millisecond, and looking changes nothing" {
  set_time_limit(120s)
  tab = practice_cannonball()
  wait(2s)
  expect text_of(tab, ".announcement h2") == "Forward 4 Somersaults"
  expect text_of(tab, ".verdict strong") == "Cannonball!"
  expect text_of(tab, ".marks li:not(:has(del))") == "0 | 0 | 0"
  (screen, poses) = (tab.screen(), poses_on_strip(tab))

  for _ in 0..12 {
    if not tab.is_focused("Pose 7, at 0.963 s") { tab.press("tab") }
  }

  tab.press("enter")
  expect tab.value("Moment") == "963" and text_of(tab, ".review .time") == "0.963 s"
  expect text_of(tab, ".dial .time") == "0.963 s" and text_of(tab, ".height") == "8.3 m"
  expect drawing(tab) == poses[6] and not tab.is_visible(css(".announcement h2"))

  for _ in 0..37 { tab.press_in("Moment", "right") }
  expect tab.attribute("Moment", "aria-valuetext") == "1.000 s"
  expect text_of(tab, ".height") == "8.1 m"
  expect text_of(tab, ".dial text.active").lower_ascii() == "tuck"
  expect text_of(tab, ".outlook small").lower_ascii() == "open now for"
  expect text_of(tab, ".outlook strong") == "Forward 2½ Somersaults"

  tab.press("end")
  expect tab.screen() == screen and poses_on_strip(tab) == poses
  expect tab.count(css(".pose")) == 12 and tab.count(css(".needle")) == 0
}

test "each moment shows her close up as she was then, from the takeoff to the last millisecond" {
  set_time_limit(120s)
  tab = practice_cannonball()
  var fall = Fall(Launch { ledge: :harbor, takeoff: :forward, spin: 8 })
  for ms in [0, 1, 57, 900, 1766] {
    tab.type("Moment", "{ms}")
    fall.play_until(ms, tuck)
    expect drawing(tab) == pieces_of(in_flight(fall.flight))[0].outline
    expect tab.attribute(css(".diver"), "transform") == "translate(0.0 0.0) scale(1.1)"
    expect tab.count(css(".afterimages > g")) == fall.frames.size
  }

  // A stretch from the takeoff turns her by 50.5 degrees for each step of spin.
  tab.type("Moment", "0")
  expect tab.attribute(css(".needle"), "transform") == "rotate(403.9)"
  tab.click("Pose 12, at 1.767 s")
  expect tab.value("Moment") == "1767" and tab.is_visible(css(".announcement h2"))
}

test "the next dive, or the way out, can be taken while looking back" {
  set_time_limit(120s)
  tab = practice_cannonball()
  tab.click("Pose 9, at 1.285 s")
  tab.click("Next dive")
  expect text_of(tab, ".height") == "10.0 m" and not tab.is_visible("Moment")
  dive_holding(tab, "down")
  expect tab.value("Moment") == "1767"
  tab.click("Pose 9, at 1.285 s")
  tab.click("Ledges")
  expect text_of(tab, ".announcement h2") == "Forward 3½ Somersaults"
}

test "a contest's dive can't be looked back through" {
  set_time_limit(120s)
  tab = open_on_ledge()
  plain_dive(tab, "Forward", 0)
  expect not tab.is_visible("Moment") and tab.count(css(".strip li button")) == 0
}
