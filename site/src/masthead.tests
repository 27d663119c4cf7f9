import test_tabs { css, open_tab }
import ./page_helpers { small_day }

with test_tabs

test "the page starts with a made-up day, and can make up another or open a file" {
  tab = open_tab("/")
  expect tab.texts(css(".source")) == ["Made-up day 1"]
  tab.click("New day")
  expect tab.texts(css(".source")) == ["Made-up day 2"]
  tab.add_file("small.csv", "text/csv", small_day.bytes)
  tab.type(css("input[type=file]"), "small.csv")
  expect tab.texts(css(".source")) == ["small.csv"]
  tab.click("New day")
  expect tab.texts(css(".source")) == ["Made-up day 1"]
}
