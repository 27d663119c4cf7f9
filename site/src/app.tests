import test_tabs { css, open_tab }

with test_tabs

test "a stop and a line are picked by a click, and let go by another" {
  tab = open_tab("/")
  tab.click("Central")
  tab.click("Line 2 Ferry")
  expect tab.texts(css(".map [aria-pressed=true]")) == ["2 Ferry", "Central"]
  tab.click("Central")
  tab.click("Line 2 Ferry")
  expect tab.count(css(".map [aria-pressed=true]")) == 0
}
