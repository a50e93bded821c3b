// The coach's advice as the page gives it, and "Show me".
import test_tabs { css, wait }
import ./helpers {
  click_dial, click_mouse, dive_holding, dive_on_from, lit, open_page, plain_dive,
  practice_cannonball, step_up_for, text_of, wait_for_landing, wait_for_takeoff,
}

with test_tabs

test "a diver who was never steered is told how long to tuck" {
  set_time_limit(120s)
  tab = open_page(:practice)
  plain_dive(tab, "Forward", 6)
  expect text_of(tab, ".announcement h2") == "Forward Somersault"
  expect text_of(tab, ".award") == "6½ marks"
  expect text_of(tab, ".advice") == "Tuck until 0.19 s (10.4 m) for Forward Somersault, 30 marks."
  plain_dive(tab, "Forward", 5)
  expect text_of(tab, ".announcement h2") == "Forward Dive" and text_of(tab, ".award") == "½ mark"
  expect text_of(tab, ".verdict").ends_with("72° over.")
  expect text_of(tab, ".advice") == "Tuck until 0.35 s (10.4 m) for Forward Somersault, 30 marks."
}

test "a mouse that's left where it lights stretch counts as not steering, unlike one further in" {
  set_time_limit(120s)
  (radius, words, fault, marks, advice) = each(
    (
      0.8,
      "stretch stretch",
      "79° short",
      "Belly flop! · 0 marks",
      "Tuck until 0.59 s (10.1 m) for Forward Dive, 30 marks.",
    ),
    (
      0.7,
      "",
      "56° short",
      "Belly flop! · 1 mark",
      "Let go at 1.69 s (1.1 m) for Forward Dive, 7 marks.",
    ),
  )
  tab = open_page(:practice)
  step_up_for(tab, "Forward", 2)
  click_dial(tab, 0.0, -radius)
  expect lit(tab) == words
  wait_for_landing(tab)
  expect text_of(tab, ".advice") == advice
  expect text_of(tab, ".verdict strong") == marks and text_of(tab, ".verdict").contains(fault)
}

test "a diver who steered is told when to begin the tuck, and can follow that to the marks" {
  set_time_limit(120s)
  tab = practice_cannonball()
  dive_on_from(tab, 1193)
  expect text_of(tab, ".announcement h2") == "Forward 3 Somersaults"
  expect text_of(tab, ".award") == "20 marks"
  expect text_of(tab, ".advice")
    == "Tuck from 1.193 s until 1.24 s (6.2 m) for Forward 3 Somersaults, 30 marks."

  dive_on_from(tab, 1193, "down")
  dive_on_from(tab, 1240)
  expect text_of(tab, ".announcement h2") == "Forward 3 Somersaults"
  expect text_of(tab, ".award") == "30 marks"
}

test "in any window, long advice fits its bar, and covers none of the controls" {
  set_time_limit(240s)
  tab = open_page(:practice, ledge: "Moon Arch")
  step_up_for(tab, "Reverse", 10)
  dive_holding(tab, "right")
  dive_on_from(tab, 1300, "down")
  dive_on_from(tab, 2100)
  expect text_of(tab, ".advice")
    == "Tuck from 2.100 s until 2.23 s (29.4 m) for Reverse 4 Somersaults, 3½ Twists, 30 marks."
  for (width, height) in [(320, 640), (340, 640), (390, 700), (568, 320), (800, 380), (961, 513)] {
    tab.resize(width, height)
    (bar, advice) = (tab.bounding_box(css(".review")), tab.bounding_box(css(".advice")))
    expect bar.y <= advice.y and advice.y + advice.height <= bar.y + bar.height
    expect not tab.bounding_boxes(css(".review :is(input, button)"))
      .any(box => box.overlaps(advice))
  }
}

test "the slider's mark is over the coach's moment, and a press near it goes just there" {
  set_time_limit(120s)
  tab = practice_cannonball()
  (slider, mark) = (tab.bounding_box("Moment"), tab.bounding_box(css(".mark")))
  for (aside, is_caught) in [(-9.0, false), (-3.0, true), (40.0, false), (3.0, true)] {
    tab.point_at("Moment", mark.x + mark.width / 2.0 + aside - slider.x, slider.height / 2.0)
    click_mouse(tab)
    expect (tab.value("Moment") == "1550") == is_caught
    tab.press("home")
  }
}

test "the coach shows her pick whatever is pressed, and it can be dived on from" {
  set_time_limit(120s)
  tab = practice_cannonball()
  dive_on_from(tab, 1200)
  expect text_of(tab, ".announcement h2") == "Forward 3 Somersaults"
  expect text_of(tab, ".verdict").contains("22° short.") and text_of(tab, ".award") == "21½ marks"
  expect text_of(tab, ".advice")
    == "Tuck from 1.200 s until 1.24 s (6.2 m) for Forward 3 Somersaults, 30 marks."

  tab.click("Back")
  tab.click("Show me")
  expect tab.is_visible("The coach is showing you.") and not tab.is_visible("Jump")
  tab.click(css(".picture"))
  tab.key_down("left")
  wait_for_landing(tab)
  tab.key_up("left")
  expect text_of(tab, ".number-line").lower_ascii().starts_with("the coach · no. 106 ")
  expect text_of(tab, ".marks li") == "10 | 10 | 10 | 10 | 10"
  expect text_of(tab, ".verdict").ends_with("She opened 5.1 m above the water.")
  expect text_of(tab, ".advice") == "This is the coach's dive." and not tab.is_visible("Show me")
  expect tab.stored(:local, "dive-book") is none

  dive_on_from(tab, 1200)
  expect text_of(tab, ".number-line").lower_ascii().starts_with("no. 106 ")
  expect text_of(tab, ".award") == "21½ marks" and tab.is_visible("Show me")
}

test "the coach shows her pick at the pace that's chosen, and stops if practice is left" {
  set_time_limit(120s)
  tab = practice_cannonball()
  tab.click("Half")
  tab.type("Moment", "1000")
  tab.click("Show me")
  wait_for_takeoff(tab)
  wait(2s)
  expect text_of(tab, ".dial .time") == "0.360 s" and tab.is_disabled("Usual")
  tab.click("Ledges")
  tab.click("Start a contest")
  wait(15s)
  expect text_of(tab, ".height") == "10.0 m" and tab.is_visible("Jump")
}
