import test_tabs { wait }
import ./helpers { click_mouse, expect_agreement, let_go_at, open_page, text_of, wait_for_landing }
import ./rules/ledge { Ledge }

test "the hint's noun agrees with its last number, for any launch that has a spin" {
  launch = Launch { ledge: each(Ledge.all), takeoff: each(Takeoff.all), spin: each(1..=10) }
  expect_agreement(spin_hint(launch), "somersault")
}

test "the slider shows its number" with test_tabs {
  tab = open_page(:contest)
  expect text_of(tab, ".spin-number") == "6"
  for spin in ["2", "10", "0"] {
    tab.type("Spin", spin)
    expect text_of(tab, ".spin-number") == spin
  }
}

test "down can be held ready for a tuck after a click on the slider" with test_tabs {
  set_time_limit(120s)
  tab = open_page(:contest)
  slider = tab.bounding_box("Spin")
  tab.point_at("Spin", slider.width * 0.88, slider.height / 2.0)
  click_mouse(tab)
  expect tab.value("Spin") == "9" and tab.is_focused("Spin")
  tab.key_down("down")
  for _ in 0..10 {
    wait(100ms)
    tab.key_repeat("down")
  }

  expect tab.value("Spin") == "9"
  tab.click("Jump")
  let_go_at(tab, 1310)
  wait_for_landing(tab)
  expect text_of(tab, ".sheet :is(.title, .points)") == "Forward 3½ Somersaults | 93.00"
}

test "left and right move the slider, and up doesn't" with test_tabs {
  tab = open_page(:contest)
  tab.type("Spin", "9")
  for (key, spin) in [("up", "9"), ("left", "8"), ("right", "9"), ("right", "10")] {
    tab.press_in("Spin", key)
    expect tab.value("Spin") == spin and text_of(tab, ".spin-number") == spin
  }
}
