import test_tabs { BrowserTab, css, open_tab }
import ../helpers { commuters, crowded_morning, one_way, open_rows }

with test_tabs

fn open_list(rows: [Text]) -> BrowserTab {
  tab = open_rows(rows)
  tab.click("Crowded buses")
  tab
}

// Each row's line, bus, likely load, its stop, "at least" load and minutes.
fn rows_of(tab: BrowserTab) -> List<Text> {
  cells = tab.texts(css(".bus-name > *, .highest > *, tr:has(.bus-name) > td:nth-child(n + 3)"))
  cells.chunks(6).map(row => row.join(" | "))
}

fn counts_of(tab: BrowserTab) -> Text { tab.texts(css(".counts"))[0] }

fn without_pattern(tab: BrowserTab) -> List<Text> { tab.texts(css(".no-pattern b")) }

test "a crowded bus is listed with both of its loads, on either side of the switch" {
  tab = open_list(crowded_morning)
  for side in ["Likely", "At least"] {
    tab.click(side)
    expect rows_of(tab) == ["3 | 07:00 to Dunes | 55 | from Quarry Road | 45 | 6"]
    expect counts_of(tab)
      == "Likely, 1 bus is over 32 and 1 is over 48. At least, 1 bus is over 32 and none is over 48."
    expect tab.texts(css(".no-pattern"))
      == ["In the whole day, 10 riders had no pattern to follow, and likely rode one stop."]
  }
}

test "a picked stop narrows the rows and the counts, but not the riders who had no pattern" {
  tab = open_list(crowded_morning)
  tab.click("Quarry Road")
  expect rows_of(tab) == ["3 | 07:00 to Dunes | 55 | from Quarry Road | 16 | 3"]
  expect counts_of(tab)
    == "Likely, 1 bus is over 32 and 1 is over 48. At least, none is over 32 and none is over 48."
  for pick in ["Elm Cross", "Line 1 Crosstown"] {
    tab.click(pick)
    expect counts_of(tab) == "No bus is crowded here." and tab.count(css(".crowded table")) == 0
    expect without_pattern(tab) == ["10 riders"]
  }
}

test "33 riders crowd a bus and 32 don't, and an hour keeps the stretches that leave in it" {
  tab = open_list(commuters(33, "07:45", "Dunes"))
  expect rows_of(tab) == [
    "3 | 07:45 to Dunes | 33 | from Highfield | 33 | 23",
    "3 | 17:00 to Highfield | 33 | from Dunes | 33 | 23",
  ]
  expect without_pattern(tab).is_empty()
  tab.click("08:00–08:59")
  expect rows_of(tab) == ["3 | 07:45 to Dunes | 33 | from Brickfields | 33 | 6"]

  expect counts_of(open_list(commuters(32, "07:45", "Dunes"))) == "No bus is crowded."
}

test "a longer walk can give riders a pattern" {
  tab = open_list(
    ["a,07:00,3,Dunes,Highfield\n", "a,17:00,1,Larkhill,Guildhall\n"]
      + one_way(40, "07:00", "Highfield")
  )
  expect rows_of(tab) == ["3 | 07:00 to Dunes | 41 | from Highfield | 41 | 3"]
  expect without_pattern(tab) == ["42 riders"]
  tab.type("Longest walk", "550")
  expect rows_of(tab) == ["3 | 07:00 to Dunes | 41 | from Highfield | 41 | 11"]
  expect without_pattern(tab) == ["1 rider"]
}

test "the 04:00 buses at the two ends of a day each have their own row" {
  tab = open_list(one_way(33, "04:00", "Highfield") + one_way(34, "03:59", "Highfield"))
  expect rows_of(tab) == [
    "3 | 04:00 to Dunes | 34 | from Highfield | 34 | 3",
    "3 | 04:00 to Dunes | 33 | from Highfield | 33 | 3",
  ]
}

test "the first made-up day has 98 crowded buses, of which 12 show until the rest are asked for" {
  tab = open_tab("/")
  tab.click("Crowded buses")
  expect counts_of(tab)
    == "Likely, 98 buses are over 32 and 21 are over 48. At least, 84 buses are over 32 and 16 are over 48."
  top = rows_of(tab)
  expect top.size == 12 and top[0] == "2 | 08:00 to Lighthouse | 74 | from Linden Park | 62 | 8"
  tab.click("Show 86 more buses")
  expect rows_of(tab).size == 98 and rows_of(tab)[..12] == top
  tab.click("Show fewer")
  expect rows_of(tab) == top
}

test "a phone has room for every tab and every column" {
  tab = open_tab("/")
  for name in ["Crowded buses", "Show 86 more buses"] { tab.click(name) }
  for width in [320, 360, 480] {
    tab.resize(width, 700)
    expect not tab.overflows_horizontally(css("[role=tablist]"))
    expect not tab.overflows_horizontally(css(".list-of-buses"))
    list = tab.bounding_box(css(".list-of-buses"))
    expect list.x >= 0.0 and list.x + list.width <= F64(width)
  }
}
