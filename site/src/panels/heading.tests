import test_tabs { css }
import ../page_helpers { ledger_of, open_small_day }

with test_tabs

test "each pick is named, and can be let go of by itself" {
  tab = open_small_day()
  for name in ["Old Market", "Line 3 Market", "17:00–17:59"] { tab.click(name) }
  expect tab.texts(css(".pick")) == ["Boarding at Old Market", "3 Market", "17:00–17:59"]
  tab.click("Every line")
  expect tab.texts(css(".pick")) == ["Boarding at Old Market", "17:00–17:59"]
  tab.click("All day")
  tab.click("Every stop")
  expect tab.is_visible("The whole town, all day")
}

test "a stop can be found by typing, and finding it twice keeps it" {
  tab = open_small_day()
  for _ in 0..2 {
    tab.type("Find a stop", "hosp")
    tab.press("enter")
    expect tab.texts(css(".pick")) == ["Boarding at Hospital"] and ledger_of(tab) == ["2", "2", "0"]
  }

  tab.type("Find a stop", "mars bar")
  expect tab.is_visible("No stop has that name.")
}

test "spaces at either end of what's typed don't matter" {
  tab = open_small_day()
  for (typed, name) in [
    ("Central ", "Central"),
    ("old market ", "Old Market"),
    (" central", "Central"),
    ("\u{a0} St Anne's\u{3000}\u{200b}", "St Anne's"),
  ] {
    tab.type("Find a stop", typed)
    expect tab.texts(css(".option > :first-child")) == [name]
    expect tab.value("Find a stop") == typed
    tab.press("enter")
    expect tab.texts(css(".pick")) == ["Boarding at {name}"]
  }

  tab.type("Find a stop", "mars bar ")
  expect tab.is_visible("No stop has that name.")
}
