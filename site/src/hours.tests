import test_tabs { css }
import ./page_helpers { open_file, open_small_day }
import ./rules/helpers { header }

with test_tabs

test "the hours follow the selected stop, and stay drawn when one of them is picked" {
  tab = open_small_day()
  expect tab.attribute("08:00–08:59", "aria-description") == "2 inferred, 2 unknown"
  tab.click("Highfield")
  tab.click("07:00–07:59")
  expect tab.attribute("08:00–08:59", "aria-description") == "0 inferred, 1 unknown"
  expect tab.attribute(css("[aria-label^='07:00'] .inferred"), "style") == "height: 100%;"
  expect tab.attribute(css("[aria-label^='08:00'] .unknown"), "style") == "height: 50%;"
}

test "a tap in the small hours gets a bar of its own" {
  tab = open_small_day()
  expect not tab.is_visible("02:00–02:59")
  open_file(tab, "late.csv", header + "a,02:30,2,Lighthouse,Central")
  expect tab.attribute("02:00–02:59", "aria-description") == "0 inferred, 1 unknown"
}
