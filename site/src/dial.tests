import test_tabs
import ./helpers {
  click_dial, dive_on_from, lit, open_page, point_at_dial, practice_cannonball, step_up_for,
  text_of, wait_for_landing, wait_for_takeoff,
}
import ./rules/ledge { Launch }
import ./rules/shape { stretch, tuck }
import ./rules/steering { shape_at }

with test_tabs

test "wherever the pointer is, stretch is lit just if it asks for the full stretch" {
  set_time_limit(120s)
  tab = open_page(:contest)
  for degrees in [0.0, 45.0, 60.0, 90.0, 135.0, 225.0, 270.0, 320.0] {
    for hundredths in 64..=92 by 2 {
      place = heading(degrees, F64(hundredths) / 100.0)
      point_at_dial(tab, place.x, place.y)
      expect lit(tab).contains("stretch") == (shape_at(place.x, place.y) == stretch)
    }
  }
}

test "looking back as she opens, stretch is lit just when she's fully stretched" {
  set_time_limit(120s)
  tab = practice_cannonball()
  dive_on_from(tab, 1000)
  var fall = Fall(Launch { ledge: :harbor, takeoff: :forward, spin: 8 })
  fall.play_until(1000, tuck)
  for ms in 1100..1160 {
    tab.type("Moment", "{ms}")
    fall.play_until(ms, stretch)
    expect lit(tab).contains("stretch") == (fall.flight.shape == stretch)
  }

  expect fall.flight.shape == stretch
}

test "tuck is lit from the very fold that makes a cannonball" {
  set_time_limit(120s)
  (radius, words, verdict) = each(
    (0.45, "tuck", "Cannonball! Dead upright."),
    (0.46, "", "Still folded Feet first, dead upright."),
  )
  tab = open_page(:contest)
  step_up_for(tab, "Forward", 0)
  click_dial(tab, 0.0, -radius)
  wait_for_takeoff(tab)
  expect lit(tab) == words
  wait_for_landing(tab)
  expect text_of(tab, ".verdict") == verdict and text_of(tab, ".earned") == "14.00 points"
}
