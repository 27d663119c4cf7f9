import test_tabs { BrowserTab, css, open_blank_tab, open_tab, role, wait }
import ./city/stops { Stop }
import ./dashboard { Topic }
import ./page_helpers { anns_day, download_rows, ledger_of, open_file, open_rows, open_small_day }
import ./rules/helpers { as_rows, commuters, header, one_way }

with test_tabs

test "README.md's example gives the ledger, the exits and the missing link that it shows" {
  tab = open_rows(anns_day + ["di,08:00,3,Dunes,Highfield\n"])
  expect tab.texts(css(".ledger :is(.term > *, .sign)")).join(" ")
    == "5 taps = 4 inferred, 80% + 1 unknown, 20%"
  expect download_rows(tab, "Download") == [
    "card,time,line,toward,stop,exit_stop,exit_time,why_unknown",
    "ann,07:00,3,Dunes,Highfield,Old Market,07:11,",
    "ann,07:19,1,Larkhill,Old Market,Hospital,07:37,",
    "ann,17:03,1,Westgate,Hospital,Old Market,17:21,",
    "ann,17:27,3,Highfield,Old Market,Highfield,17:38,",
    "di,08:00,3,Dunes,Highfield,,,only_tap",
  ]

  tab.click("Missing links")
  expect tab.texts(css(".links tbody :is(.row-link, tr > :last-child)"))
    == ["Highfield ↔ Hospital", "2"]
}

test "a stop and a line are picked by a click, and let go by another" {
  tab = open_tab("/")
  tab.click("Central")
  tab.click("Line 2 Ferry")
  expect tab.texts(css(".map [aria-pressed=true]")) == ["2 Ferry", "Central"]
  tab.click("Central")
  tab.click("Line 2 Ferry")
  expect tab.count(css(".map [aria-pressed=true]")) == 0
}

test "a stop can be picked from the keyboard" {
  tab = open_tab("/")
  tab.press_in("Museum", "enter")
  expect tab.texts(css(".pick")) == ["Boarding at Museum"]
  tab.press_in("Museum", "space")
  expect tab.count(css(".pick")) == 0
}

test "whatever has a tip can be reached with Tab" {
  tab = open_small_day()
  for name in ["Old Market", "Line 3 Market", "17:00–17:59"] { tab.click(name) }
  for topic in ["Riders", "Missing links", "Follow a card", "Crowded buses"] {
    tab.click(topic)
    expect tab.count(css("[data-tip]")) > 0
    expect tab.count(css(":is([data-tip], [title]):not(button, [tabindex='0'])")) == 0
  }
}

test "clicking a line on the map picks it, and dragging a zoomed map picks nothing" {
  tab = open_tab("/")
  tab.click(css(".line-docks .traffic:last-child"))
  expect tab.texts(css(".pick")) == ["6 Docks"]
  tab.click("Zoom in")
  wait(1s)
  tab.drag("Central", "Museum")
  expect tab.texts(css(".pick")) == ["6 Docks"]
}

test "whatever is clicked, the inferred and the unknown add up to the taps" {
  set_time_limit(120s)
  tab = open_small_day()
  always(() => adds_up(ledger_of(tab)), () => tab.run_random_steps(60))
}

fn adds_up(figures: [Text]) -> Bool {
  [taps, inferred, unknown] =
    figures.filter_map(figure => figure.replace(",", "").to_int()) else return figures.is_empty()
  inferred + unknown == taps
}

const phones: List<Int> = [320, 360, 390]

// The styles give their limits in rem, and each layout is tightest just as it begins. So these are
// mostly those limits, with a tablet and a small laptop.
const widths = phones + [352, 400, 480, 512, 640, 800, 960, 1024, 1216]

// No control, figure or text reaches past the window, and no part of the page has to be scrolled
// sideways.
fn expect_all_within(tab: BrowserTab, width: Int) {
  boxes = tab.bounding_boxes(css("button, input, [role=option], b, small, td, th, p, h1, h2, h3"))
  expect boxes.filter(it => it.x < 0.0 or it.x + it.width > F64(width)) == []
  parts = css("html, header, dialog, pre, .findings, .ledger, .data-table, .findings li")
  expect not tab.overflows_horizontally(parts)
}

fn expect_fits(tab: BrowserTab, windows: [Int]) {
  for width in windows {
    tab.resize(width, 700)
    expect_all_within(tab, width)
  }
}

fn expect_every_tab_fits(tab: BrowserTab, windows: [Int]) {
  for topic in Topic.all {
    tab.click(topic.label)
    expect_fits(tab, windows)
  }
}

fn expect_top_run_fits(tab: BrowserTab) {
  tab.click(css(".bus-row:first-child .bus-name"))
  expect tab.count(css(".run")) == 1
  expect_fits(tab, widths)
}

// A touch screen gets larger text and controls.
fn open_on(is_touch: Bool) -> BrowserTab {
  tab = open_blank_tab()
  if is_touch { tab.add_touch_screen() }
  tab.visit("/")
  tab
}

test "the page fits with nothing picked, on any tab" {
  set_time_limit(240s)
  tab = open_on(each(false, true))
  expect_every_tab_fits(tab, widths)
  expect_top_run_fits(tab)
}

test "the page fits with picks, on any tab, in the help and in the list of stops" {
  set_time_limit(240s)
  tab = open_on(each(false, true))
  for name in ["Likely", "Ropewalk", "Line 6 Docks", "07:00–07:59"] { tab.press_in(name, "enter") }
  expect_every_tab_fits(tab, widths)
  expect_top_run_fits(tab)
  tab.click("How it works")
  expect_fits(tab, widths)
  tab.press("escape")
  for width in widths {
    tab.resize(width, 700)
    tab.type("Find a stop", "c")
    expect tab.count(role(:option)) > 0
    expect_all_within(tab, width)
    tab.press("escape")
  }
}

test "the page fits a phone with each stop picked, and the widest one with a line and an hour" {
  set_time_limit(240s)
  tab = open_tab("/")
  for stop in Stop.all {
    tab.press_in(stop.label, "enter")
    expect tab.texts(css(".pick")) == ["Boarding at {stop.label}"]
    expect_fits(tab, phones)
  }

  for name in ["Customs House", "Line 6 Docks", "07:00–07:59"] { tab.press_in(name, "enter") }
  expect tab.count(css(".pick")) == 3
  expect_every_tab_fits(tab, phones)
}

test "the page fits a file with long names and large counts" {
  set_time_limit(240s)
  long = "W".repeat(60)
  crowds = commuters(12_000, "07:00", :old_market) + one_way(12_000, "07:00", :quarry_road)
  rows = as_rows(crowds) + [
    "A{long},06:00,6,Weavers,Container Port\n",
    "A{long},06:30,4,Science Park,Theater\n",
    "A{long},08:00,{long},,Observatory\n",
  ]
  tab = open_on(each(false, true))
  open_file(tab, "{long}.csv", header + rows.join(""))
  expect ledger_of(tab) == ["36,002", "24,002", "12,000"]
  expect_every_tab_fits(tab, widths)
  expect_top_run_fits(tab)
}
