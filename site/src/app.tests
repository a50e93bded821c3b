import test_tabs { BrowserTab, css, open_tab, wait }
import ./helpers { open_on_ledge, wait_for_landing, wait_for_takeoff }

with test_tabs

test "the first screen shows the coach's dive" {
  tab = open_tab("/")
  expect tab.count(css(".pose")) == 12
}

test "she waits on the ledge until she's told to jump, and then falls" {
  tab = open_on_ledge()
  wait(3s)
  expect tab.texts(css(".height")) == ["10.0 m"] and tab.count(css(".pose")) == 0
  tab.click("Jump")
  wait_for_takeoff(tab)
  wait(4s)

  // That is 1.44 seconds of her time, and 10 + 3t - 4.905t² is 4.149.
  expect tab.texts(css(".height")) == ["4.1 m"]
  wait_for_landing(tab)
}
