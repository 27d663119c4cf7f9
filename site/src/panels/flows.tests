import test_tabs { BrowserTab, css, open_tab }
import ../helpers { open_small_day }

with test_tabs

fn destinations_of(tab: BrowserTab) -> List<Text> { tab.texts(css(".destinations li")) }

fn transfers_of(tab: BrowserTab) -> List<Text> { tab.texts(css(".transfers li")) }

test "the whole day's destinations and transfers are listed, busiest first" {
  tab = open_small_day()
  expect tab.texts(css(".flows h3 small")) == ["8 journeys", "6 changes of bus"]
  expect tab.attribute(css(".destinations li:nth-child(3) .fill"), "style") == "width: 50%;"
  expect destinations_of(tab)
    == ["Highfield 2", "Hospital 2", "Central 1", "Orchard Row 1", "Unknown 2"]
  expect transfers_of(tab)
    == ["1 → 3 Old Market 2", "3 → 1 Old Market 2", "1 → 7 Arcade 1", "2 → 1 Central 1"]
}

test "a stop, a line or an hour redraws them" {
  tab = open_small_day()
  tab.click("Highfield")
  expect destinations_of(tab) == ["Hospital 2", "Unknown 1"]
    and transfers_of(tab) == ["3 → 1 Old Market 2"]
  tab.click("Line 2 Ferry")
  expect destinations_of(tab) == ["Orchard Row 1", "Unknown 0"]
    and transfers_of(tab) == ["2 → 1 Central 1"]
  tab.click("08:00–08:59")
  expect tab.is_visible("Nobody boarded. Try another stop, line or hour.")
  tab.click("Every line")
  expect destinations_of(tab) == ["Central 1", "Unknown 2"]
    and transfers_of(tab) == ["1 → 7 Arcade 1"]
}

test "the map draws the same journeys" {
  tab = open_small_day()
  expect tab.attribute(css(".bubble[data-stop=hospital]"), "r") == "40.0"
  expect tab.attribute(css(".bubble[data-stop=central]"), "r") == "28.3"
  expect tab.count(css(".arc")) == 0

  // One rider leaves Westgate, and line 1's busiest stretch has seven.
  expect tab.attribute(css(".traffic[d='M 70 430 L 140 360']"), "stroke-width") == "4.0"
  expect tab.attribute(css(".traffic[d='M 320 360 L 405 360']"), "stroke-width") == "13.0"

  // These riders take four stretches of line 3 and six of line 1, to one destination.
  tab.click("Highfield")
  expect tab.count(css(".bubble")) == 1
  expect tab.attribute(css(".arc"), "d") == "M 170 60 Q 567 5 850 290"
  expect ["market", "crosstown", "ferry"].map(line => tab.count(css(".line-{line} .traffic")))
    == [4, 6, 0]
}

fn number_in(text: Str) -> Int {
  text.cut(' ').0.replace(",", "").to_int() else panic("that's a number")
}

test "a long list adds up to its heading, whether it's folded or not" {
  tab = open_tab("/")
  for list in [".destinations", ".transfers"] {
    total = number_in(tab.texts(css("{list} h3 small"))[0])
    expect tab.count(css("{list} li")) == 7 and tab.texts(css("{list} b")).sum(number_in) == total
    tab.click(css("{list} button"))
    expect tab.count(css("{list} li")) > 20 and tab.texts(css("{list} b")).sum(number_in) == total
  }
}
