import test_tabs { css, open_blank_tab, open_tab }
import ./helpers { open_on_ledge, plain_dive, text_of }

with test_tabs

test "an empty book says how to fill it" {
  tab = open_tab("/")
  tab.click("Dive book")
  expect text_of(tab, ".dive-book p").starts_with("Nothing yet.")
  tab.click("Close")
  expect tab.count(css(".dive-book")) == 0
}

test "the book lists the hardest dive first, and outlasts a reload" {
  set_time_limit(120s)
  tab = open_on_ledge()
  plain_dive(tab, "Forward", 4)
  plain_dive(tab, "Inward", 4)
  tab.reload()
  expect text_of(tab, ".masthead .badge") == "2"
  tab.click("Dive book")
  expect text_of(tab, ".dive-book td")
    == "Inward Dive | 401 | the Plain Swan | 1.7 | 30.0 | "
      + "Forward Dive | 101 | the Plain Swan | 1.3 | 22.0"
}

test "two tabs that dive at once both write in the book" {
  set_time_limit(120s)
  (one, other) = (open_on_ledge(), open_on_ledge())
  one.click("Jump")
  plain_dive(other, "Back", 0)
  expect text_of(one, ".masthead .badge") == "2" and text_of(other, ".masthead .badge") == "2"
}

test "a damaged book, or a full store, doesn't stop a contest" {
  set_time_limit(120s)
  tab = open_blank_tab()
  tab.store(:local, "dive-book", `{"feats": [{"name": 7}]}`)
  tab.set_storage_full(true)
  tab.visit("/")
  tab.set_frame_rate(10)
  tab.click("Start a contest")
  plain_dive(tab, "Forward", 0)
  expect text_of(tab, ".total output") == "30.00" and tab.is_visible("Next dive")
}
