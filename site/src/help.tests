import test_tabs { css, open_tab }
import ./page_helpers { ledger_of, open_file }

with test_tabs

test "the help gives the walk that's in use, and its example file can be opened" {
  tab = open_tab("/")
  tab.type("Longest walk", "650")
  tab.click("How it works")
  expect tab.has_text(css("dialog"), "now 650 m in a straight line")
  tab.press("escape")
  expect tab.count(css("dialog")) == 0

  open_file(tab, "example.csv", example_file)
  expect ledger_of(tab) == ["2", "2", "0"]
}

test "the help explains the likely load, and what it assumes" {
  tab = open_tab("/")
  tab.click("How it works")
  expect tab.has_text(css("dialog"), "If those are fewer than 5, it's the whole day's.")
  expect tab.is_visible("This assumes that unknown riders travel like the others.")
}

test "the help gives the rules for seconds and for other lines" {
  tab = open_tab("/")
  tab.click("How it works")
  expect tab.has_text(css("dialog"), "as in 07:30:59. They're dropped, never rounded")
  expect tab.has_text(css("dialog"), "is left out of every figure and both downloads")
  expect tab.has_text(css("dialog"), "it serves as the next boarding or the day's first stop")
}
