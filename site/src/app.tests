import test_tabs { css, open_tab }

with test_tabs

test "the first screen shows the coach's dive" {
  tab = open_tab("/")
  expect tab.count(css(".pose")) == 12
}
