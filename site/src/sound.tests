import test_tabs
import ./helpers { dive, open_page, text_of }

with test_tabs

// A test can't listen, so this only shows that no sound breaks the dive.
test "a dive plays through with the sound on" {
  set_time_limit(120s)
  tab = open_page(:contest)
  expect tab.attribute("Sound", "aria-pressed") == "false"
  tab.click("Sound")
  expect tab.attribute("Sound", "aria-pressed") == "true"
  dive(tab, "left", 1500ms)
  expect text_of(tab, ".announcement h2") == "Forward Somersault, 1 Twist"
  expect tab.browser_messages().is_empty()
}
