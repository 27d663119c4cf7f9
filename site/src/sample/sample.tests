import test_tabs { css, open_tab }
import ../page_helpers { ledger_of }
import ../rules/buses { bus_of }
import ../rules/helpers { day_of }
import ../rules/tally { Tally }

test "a seed always makes the same day, and another seed a different one" {
  expect make_up(1).taps == make_up(1).taps
  expect make_up(1).taps != make_up(2).taps
}

test "every made-up tap is on a bus in the timetable, and its rider gets off further on" {
  sample = make_up(each(1, 2))
  for tap in sample.taps {
    expect bus_of(tap).minute_at(tap.position) == tap.minute
    expect tap.route.position_of(sample.true_exits[tap]) is some(exit) and exit > tap.position
  }
}

test "most exits are inferred, and most of those are right, but not all" {
  sample = make_up(1)
  rides = day_of(sample.taps, 400).rides
  tally = Tally(rides)
  right = count_right(rides, sample.true_exits)
  expect 75 < 100 * tally.inferred / tally.taps < 95
  expect 85 < 100 * right / tally.inferred < 100
}

test "New day makes up the second day, which always has the same figures" with test_tabs {
  tab = open_tab("/")
  tab.click("New day")
  expect tab.texts(css(".source")) == ["Made-up day 2"]
  expect ledger_of(tab) == ["19,990", "17,640", "2,350"]
  expect tab.texts(css(".flows h3 small")) == ["12,508 journeys", "7,482 changes of bus"]
  tab.click("Crowded buses")
  expect tab.texts(css(".counts")) == [
    "Likely, 108 buses are over 32 and 30 are over 48. At least, 92 buses are over 32 and 23 are over 48.",
  ]
  tab.click("Missing links")
  expect tab.texts(css(".links tbody tr:first-child :is(.row-link, tr > :last-child)"))
    == ["Hospital ↔ Saltmarsh", "171"]
}
