import test_tabs { BrowserTab, css, open_tab }
import ../page_helpers {
  anns_day, ledger_of, number_in, open_file, open_rows, open_small_day, school_day,
}
import ../rules/helpers { header }

with test_tabs

fn destinations_of(tab: BrowserTab) -> List<Text> { tab.texts(css(".destinations li")) }

fn transfers_of(tab: BrowserTab) -> List<Text> { tab.texts(css(".transfers li")) }

test "the whole day's destinations and transfers are listed, busiest first" {
  tab = open_small_day()
  expect tab.texts(css(".flows h3 small")) == ["8 journeys", "6 changes of bus"]
  expect tab.attribute(css(".destinations li:nth-child(3) .fill"), "style") == "width: 50%;"
  expect tab.attribute(css(".doubted .fill"), "style") == "width: 100%;"
  expect destinations_of(tab)
    == ["Highfield 2", "Hospital 2", "Central 1", "Orchard Row 1", "Unknown 2"]
  expect transfers_of(tab)
    == ["1 → 3 Old Market 2", "3 → 1 Old Market 2", "1 → 7 Arcade 1", "2 → 1 Central 1"]
}

test "a stop, a line or an hour redraws them" {
  tab = open_small_day()
  tab.click("Highfield")
  expect destinations_of(tab) == ["Hospital 2", "Unknown 1"]
    and transfers_of(tab) == ["3 → 1 Old Market 2"]
  tab.click("Line 2 Ferry")
  expect destinations_of(tab) == ["Orchard Row 1", "Unknown 0"]
    and transfers_of(tab) == ["2 → 1 Central 1"]
  tab.click("08:00–08:59")
  expect tab.is_visible("Nobody boarded. Try another stop, line or hour.")
  tab.click("Every line")
  expect destinations_of(tab) == ["Central 1", "Unknown 2"]
    and transfers_of(tab) == ["1 → 7 Arcade 1"]
}

fn ranking_of(tab: BrowserTab) -> List<Text> {
  tab.click("Missing links")
  tab.texts(css(".links tbody :is(.row-link, tr > :last-child)"))
}

test "two people who share a card each make its journeys" {
  tab = open_rows(anns_day + anns_day)
  expect ledger_of(tab) == ["8", "8", "0"]
  expect destinations_of(tab) == ["Highfield 2", "Hospital 2", "Unknown 0"]
  expect transfers_of(tab) == ["1 → 3 Old Market 2", "3 → 1 Old Market 2"]
  expect ranking_of(tab) == ["Highfield ↔ Hospital", "4"]
}

test "a second rider who doesn't change buses ends a journey there" {
  tab = open_rows(anns_day + [anns_day[0]])
  expect ledger_of(tab) == ["5", "5", "0"]
  expect destinations_of(tab) == ["Highfield 1", "Hospital 1", "Old Market 1", "Unknown 0"]
  expect ranking_of(tab) == ["Highfield ↔ Hospital", "2"]
}

test "a second rider who joins at a change of bus begins a journey there" {
  tab = open_rows(anns_day + [anns_day[1]])
  expect ledger_of(tab) == ["5", "5", "0"]
  expect destinations_of(tab) == ["Hospital 2", "Highfield 1", "Unknown 0"]
  tab.click("Highfield")
  expect destinations_of(tab) == ["Hospital 1", "Unknown 0"]
  tab.click("Every stop")
  expect ranking_of(tab) == ["Highfield ↔ Hospital", "2"]
}

test "two riders on a card both get off for its one boarding on another line" {
  tab = open_rows([school_day()[0]] + school_day())
  expect ledger_of(tab) == ["3", "3", "0"]
  expect destinations_of(tab) == ["Library 2", "Highfield 1", "Unknown 0"]
}

test "the map draws the same journeys" {
  tab = open_small_day()
  expect tab.attribute(css(".bubble[data-stop=hospital]"), "r") == "40.0"
  expect tab.attribute(css(".bubble[data-stop=central]"), "r") == "28.3"
  expect tab.count(css(".arc")) == 0

  // One rider leaves Westgate, and line 1's busiest stretch has seven.
  expect tab.attribute(css(".traffic[d='M 70 430 L 140 360']"), "stroke-width") == "4.0"
  expect tab.attribute(css(".traffic[d='M 320 360 L 405 360']"), "stroke-width") == "13.0"

  // These riders take four stretches of line 3 and six of line 1, to one destination.
  tab.click("Highfield")
  expect tab.count(css(".bubble")) == 1
  expect tab.attribute(css(".arc"), "d") == "M 170 60 Q 567 5 850 290"
  expect tab.attribute(css(".arc"), "stroke-width") == "3.5"
  expect ["market", "crosstown", "ferry"].map(line => tab.count(css(".line-{line} .traffic")))
    == [4, 6, 0]
}

test "a long list adds up to its heading, whether it's folded or not" {
  tab = open_tab("/")
  for list in [".destinations", ".transfers"] {
    total = number_in(tab.texts(css("{list} h3 small"))[0].cut(' ').0)
    expect tab.count(css("{list} li")) == 7 and tab.texts(css("{list} b")).sum(number_in) == total
    tab.click(css("{list} button"))
    expect tab.count(css("{list} li")) > 20 and tab.texts(css("{list} b")).sum(number_in) == total
  }
}

// Each card makes one change of bus. No two make the same one, or are last seen at the same stop.
const changers = [
  "a,07:00,1,Larkhill,Westgate\na,07:30,3,Dunes,Old Market\na,17:00,3,Dunes,Saltmarsh\n",
  "b,07:00,1,Larkhill,Westgate\nb,07:30,2,Lighthouse,Central\nb,17:00,2,Lighthouse,Ferry Quay\n",
  "c,07:00,1,Larkhill,Westgate\nc,07:30,4,Science Park,Central\nc,17:00,4,Science Park,University\n",
  "d,07:00,1,Larkhill,Westgate\nd,07:30,7,East Pier,Arcade\nd,17:00,7,East Pier,Marina\n",
  "e,07:00,1,Larkhill,Westgate\ne,07:30,5,Cedar Heights,St Anne's\ne,17:00,5,Cedar Heights,Stadium\n",
  "f,07:00,1,Larkhill,Westgate\nf,07:30,2,Pinecrest,Museum\nf,17:00,2,Pinecrest,Reservoir\n",
  "g,07:00,1,Larkhill,Westgate\ng,07:30,3,Highfield,Library\ng,17:00,3,Highfield,Quarry Road\n",
]

test "a list is folded only when a row doesn't fit, and says how many are folded away" {
  tab = open_tab("/")
  tab.click("Westgate")
  for (cards, folded) in [(5, ""), (6, "1 more stop 1"), (7, "2 more stops 2, 1 more 1")] {
    open_file(tab, "changes.csv", header + changers[..cards].join(""))
    expect tab.texts(css(".flows .rest")).join(", ") == folded
    expect tab.count(css(".arc")) == 5
  }
}
