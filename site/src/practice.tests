import test_tabs { BrowserTab, css, open_tab, wait }
import ./helpers {
  dive_holding, open_page, plain_dive, poses_on_strip, practice_cannonball, step_up_for, text_of,
  wait_for_landing, wait_for_takeoff,
}
import ./rules/ledge { Ledge }

with test_tabs

test "practice has no points, repeats or medals, and leaves the book empty" {
  set_time_limit(120s)
  tab = open_page(:practice)
  for _ in 0..6 {
    step_up_for(tab, "Forward", 0)
    tab.click("Jump")
    wait_for_takeoff(tab)
    expect text_of(tab, ".outlook:not(.repeat) strong") == "Forward Jump"
    wait_for_landing(tab)
    wait(2s)
    expect text_of(tab, ".announcement h2") == "Forward Jump"
    expect text_of(tab, ".marks li") == "10 | 10 | 10 | 10 | 10"
    expect text_of(tab, ".advice") == "I can't better that."
    expect tab.count(css(".earned, .medal, .sheet")) == 0
  }

  expect text_of(tab, ".masthead .badge") == "0" and tab.stored(:local, "dive-book") is none

  tab.click("Ledges")
  tab.click("Start a contest")
  plain_dive(tab, "Forward", 0)
  expect text_of(tab, ".earned") == "30.00 points" and text_of(tab, ".masthead .badge") == "1"
  expect tab.count(css(".advice, .award")) == 0
}

test "a better dive in practice changes nothing in a book that has it" {
  set_time_limit(120s)
  tab = open_page(:contest)
  for _ in 0..5 { plain_dive(tab, "Forward", 3) }
  book = tab.stored(:local, "dive-book") else panic("the contest wasn't saved")
  tab.click("Ledges")
  tab.click("Practice")
  plain_dive(tab, "Forward", 4)
  expect text_of(tab, ".announcement h2") == "Forward Dive"
  tab.click("Ledges")
  expect tab.stored(:local, "dive-book") == book
}

test "every ledge can be practiced, and its strip saved" {
  set_time_limit(120s)
  ledge = each(Ledge.all)
  tab = open_page(:practice, ledge: ledge.title)
  expect text_of(tab, ".height") == "{ledge.meters}.0 m"
  step_up_for(tab, "Back", 0)
  dive_holding(tab, "down")
  tab.click("Save the strip")
  expect tab.downloads()[0].text().contains("No. 200, from the {ledge.title}")
}

test "practice can be left in midair, and that dive never lands in the next contest" {
  set_time_limit(120s)
  tab = open_page(:practice)
  tab.click("Jump")
  wait_for_takeoff(tab)
  expect tab.is_disabled("Spin") and tab.is_disabled("Back")
  tab.click("Ledges")
  tab.click("Start a contest")
  wait(10s)
  expect text_of(tab, ".height") == "10.0 m" and text_of(tab, ".total output") == "0.00"
}

test "in any window, the three ways to begin are side by side, and clear of her entry" {
  set_time_limit(120s)
  tab = open_tab("/")
  for (width, height) in [(320, 640), (390, 700), (450, 700), (568, 320), (961, 513), (1280, 800)] {
    tab.resize(width, height)
    buttons = tab.bounding_boxes(css(".stage button"))
    entry = tab.bounding_box(css(".pose:last-of-type"))
    expect buttons.size == 3 and not tab.overflows_horizontally(css(".stage .buttons"))
    expect buttons.all(button => button.y == buttons[0].y and not button.overlaps(entry))
  }
}

// Waits for the takeoff, and returns how long she's in the air, to the next tenth of a second.
fn time_the_fall(tab: BrowserTab) -> Duration {
  wait_for_takeoff(tab)
  var time = 0s
  while tab.count(css(".picture .splash")) == 0 and time < 30s {
    wait(100ms)
    time += 100ms
  }

  wait_for_landing(tab)
  time
}

// The fall's own 1.767 seconds take 4.908, 9.817 and 19.633.
test "a slower pace plays the same fall for longer, and only in practice" {
  set_time_limit(120s)
  tab = open_page(:practice)
  var strips = Set<List<Text>>()
  for (pace, time) in [("Usual", 5s), ("Half", 9.9s), ("Quarter", 19.7s)] {
    step_up_for(tab, "Inward", 4)
    tab.click(pace)
    tab.click("Jump")
    expect tab.is_disabled("Half") and time_the_fall(tab) == time
    expect text_of(tab, ".announcement h2") == "Inward Dive"
    expect text_of(tab, ".verdict") == "A rip entry · 30 marks Head first, 1° over."
    expect text_of(tab, ".marks li:not(:has(del))") == "10 | 10 | 10"
    strips.add(poses_on_strip(tab))
  }

  expect strips.size == 1

  tab.click("Ledges")
  tab.click("Watch the coach")
  expect time_the_fall(tab) == 5s
  tab.click("Start a contest")
  expect not tab.is_visible("Quarter")
  tab.click("Jump")
  expect time_the_fall(tab) == 5s
  tab.click("Ledges")
  tab.click("Leave")
  tab.click("Practice")
  expect tab.attribute("Usual", "aria-pressed") == "true"
}

test "the help says what practice is, and in practice how to use it" {
  tab = open_tab("/")
  expect text_of(tab, ".how-to li").contains("Practice has slow motion, rewinding and advice")
  tab.click("Practice")
  help = text_of(tab, ".how-to li")
  expect help.contains("Look back with the Moment slider") and help.contains("The coach says when")
  expect not help.contains("Five dives")
}

test "practice can be left while she hangs, and that dive never falls in the next contest" {
  set_time_limit(120s)
  tab = practice_cannonball()
  tab.type("Moment", "1000")
  tab.click("Dive on from here")
  wait(500ms)
  expect text_of(tab, ".review") == "Take hold of her."
  expect tab.is_disabled("Dive book") and tab.is_enabled("Ledges")
  tab.click("Ledges")
  tab.click("Start a contest")
  wait(10s)
  expect text_of(tab, ".height") == "10.0 m" and tab.is_visible("Jump")
  expect text_of(tab, ".banner small").lower_ascii() == "dive 1 of 5"
  expect text_of(tab, ".total output") == "0.00" and text_of(tab, ".masthead .badge") == "0"
  expect tab.stored(:local, "dive-book") is none
}
