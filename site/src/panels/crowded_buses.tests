import test_tabs { BrowserTab, css, open_tab, wait }
import ../city/lines { Line }
import ../city/stops { Stop }
import ../page_helpers { download_rows, ledger_of, number_in, open_rows, open_taps }
import ../rules/helpers { commuters, crowded_morning, one_way, tap }
import ../rules/taps { Tap }

with test_tabs

fn open_list(taps: [Tap]) -> BrowserTab {
  tab = open_taps(taps)
  tab.click("Crowded buses")
  tab
}

// Each row's line, bus, likely load, its stop, "at least" load and minutes.
fn rows_of(tab: BrowserTab) -> List<Text> {
  cells = tab.texts(css(".bus-name > *, .highest > *, .bus-row > td:nth-child(n + 3)"))
  cells.chunks(6).map(row => row.join(" | "))
}

fn counts_of(tab: BrowserTab) -> Text { tab.texts(css(".counts"))[0] }

fn without_pattern(tab: BrowserTab) -> List<Text> { tab.texts(css(".no-pattern b")) }

test "a crowded bus is listed with both of its loads, on either side of the switch" {
  tab = open_list(crowded_morning)
  for side in ["Likely", "At least"] {
    tab.click(side)
    expect rows_of(tab) == ["3 | 07:00 to Dunes | 55 | from Quarry Road | 45 | 6"]
    expect counts_of(tab)
      == "Likely, 1 bus is over 32 and 1 is over 48. At least, 1 bus is over 32 and none is over 48."
    expect tab.texts(css(".no-pattern"))
      == ["In the whole day, 10 riders had no pattern to follow, and likely rode one stop."]
  }
}

test "a picked stop narrows the rows and the counts, but not the riders who had no pattern" {
  tab = open_list(crowded_morning)
  expect not tab.has_text(css(".hint"), "for the picked stretches alone")
  tab.click("Quarry Road")
  expect tab.has_text(css(".hint"), "for the picked stretches alone")
  expect rows_of(tab) == ["3 | 07:00 to Dunes | 55 | from Quarry Road | 16 | 3"]
  expect counts_of(tab)
    == "Likely, 1 bus is over 32 and 1 is over 48. At least, none is over 32 and none is over 48."
  for pick in ["Elm Cross", "Line 1 Crosstown"] {
    tab.click(pick)
    expect counts_of(tab) == "No bus is crowded here." and tab.count(css(".crowded table")) == 0
    expect without_pattern(tab) == ["10 riders"]
  }
}

test "33 riders crowd a bus and 32 don't, and an hour keeps the stretches that leave in it" {
  tab = open_list(commuters(33, "07:45", :dunes))
  expect rows_of(tab) == [
    "3 | 07:45 to Dunes | 33 | from Highfield | 33 | 23",
    "3 | 17:00 to Highfield | 33 | from Dunes | 33 | 23",
  ]
  expect without_pattern(tab).is_empty()
  tab.click("08:00–08:59")
  expect rows_of(tab) == ["3 | 07:45 to Dunes | 33 | from Brickfields | 33 | 6"]

  expect counts_of(open_list(commuters(32, "07:45", :dunes))) == "No bus is crowded."
}

test "a longer walk can give riders a pattern" {
  walker = [
    tap("a", "07:00", Line.market.outbound(), :highfield),
    tap("a", "17:00", Line.crosstown.outbound(), :guildhall),
  ]
  tab = open_list(walker + one_way(40, "07:00", :highfield))
  expect rows_of(tab) == ["3 | 07:00 to Dunes | 41 | from Highfield | 41 | 3"]
  expect without_pattern(tab) == ["42 riders"]
  tab.type("Longest walk", "550")
  expect rows_of(tab) == ["3 | 07:00 to Dunes | 41 | from Highfield | 41 | 11"]
  expect without_pattern(tab) == ["1 rider"]
}

test "rides that end at another line are a pattern for those that it leaves unknown" {
  tab = open_rows(List.filled_by(35, card => {
    onward = if card < 5 { "07:15,S1,,Library" } else { "07:30,Rail,,Far Away" }
    "{card},07:00,3,Dunes,Highfield\n{card},{onward}\n"
  }))

  expect ledger_of(tab) == ["35", "5", "30"]
  tab.click("Crowded buses")
  expect rows_of(tab) == ["3 | 07:00 to Dunes | 35 | from Highfield | 35 | 9"]
  expect download_rows(tab, "Download loads")[1..5] == [
    "3,Dunes,07:00,Highfield,07:00,35,0,35,35",
    "3,Dunes,07:00,Quarry Road,07:03,0,0,5,35",
    "3,Dunes,07:00,Elm Cross,07:06,0,0,5,35",
    "3,Dunes,07:00,Library,07:09,0,35,0,0",
  ]
}

test "the 04:00 buses at the two ends of a day each have their own row" {
  tab = open_list(one_way(33, "04:00", :highfield) + one_way(34, "03:59", :highfield))
  expect rows_of(tab) == [
    "3 | 04:00 to Dunes | 34 | from Highfield | 34 | 3",
    "3 | 04:00 to Dunes | 33 | from Highfield | 33 | 3",
  ]
}

test "the first made-up day has 98 crowded buses, of which 12 show until the rest are asked for" {
  tab = open_tab("/")
  tab.click("Crowded buses")
  expect counts_of(tab)
    == "Likely, 98 buses are over 32 and 21 are over 48. At least, 84 buses are over 32 and 16 are over 48."
  top = rows_of(tab)
  expect top.size == 12 and top[0] == "2 | 08:00 to Lighthouse | 74 | from Linden Park | 62 | 8"
  tab.click("Show 86 more buses")
  expect rows_of(tab).size == 98 and rows_of(tab)[..12] == top
  tab.click("Show fewer")
  expect rows_of(tab) == top
}

test "a phone has room for every tab and every column" {
  tab = open_tab("/")
  for name in ["Crowded buses", "Show 86 more buses"] { tab.click(name) }
  for width in [320, 360, 480] {
    tab.resize(width, 700)
    expect not tab.overflows_horizontally(css("[role=tablist]"))
    expect not tab.overflows_horizontally(css(".list-of-buses"))
    list = tab.bounding_box(css(".list-of-buses"))
    expect list.x >= 0.0 and list.x + list.width <= F64(width)
  }
}

const to_dunes = "Line 3, 07:00 to Dunes"

fn run_of(tab: BrowserTab) -> List<Text> {
  tab.texts(css(".run tbody td")).chunks(6).map(row => row.join(" "))
}

// The stops that the map's marked stretches leave.
fn marked(tab: BrowserTab, level: Str = "") -> List<Str> {
  Stop.all
    .filter(stop => tab.count(css(".chosen-bus .mark{level}[data-stop={stop.name}]")) > 0)
    .map(stop => stop.label)
}

test "choosing a row shows its bus's run, and marks where its riders likely stand" {
  tab = open_list(crowded_morning)
  expect run_of(tab).is_empty() and marked(tab).is_empty()
  if each(true, false) { tab.click(to_dunes) } else { tab.press_in(to_dunes, "enter") }
  expect tab.texts(css(".run th"))
    == ["Stop", "Time", "On", "Likely off", "At least", "Likely load"]
  expect run_of(tab) == [
    "Highfield 07:00 45 0 45 45",
    "Quarry Road 07:03 10 0 16 55",
    "Elm Cross 07:06 0 25 4 30",
    "Library 07:09 0 0 4 30",
    "Old Market 07:11 0 22 1 8",
    "Weavers 07:14 0 0 1 8",
    "Brickfields 07:17 0 0 1 8",
    "Saltmarsh 07:20 0 0 1 8",
    "Dunes 07:23 0 8 0 0",
  ]
  expect marked(tab, level: ".crowding-standing") == ["Highfield"]
  expect marked(tab, level: ".crowding-packed") == ["Quarry Road"]
  expect tab.attribute(css(".mark[data-stop=quarry_road]"), "d") == "M 245 135 L 320 210"
  expect tab.is_focused(to_dunes) and tab.attribute(to_dunes, "aria-expanded") == "true"

  tab.press_in(to_dunes, "space")
  expect run_of(tab).is_empty() and marked(tab).is_empty()
}

test "a chosen bus shows its whole run whatever is picked, for as long as it's listed" {
  tab = open_list(crowded_morning)
  tab.click(to_dunes)
  whole = run_of(tab)
  tab.click("Quarry Road")
  expect run_of(tab) == whole and marked(tab) == ["Highfield", "Quarry Road"]
  tab.click("Elm Cross")
  expect run_of(tab).is_empty() and marked(tab).is_empty()
}

test "one bus is chosen at a time, and the map marks the stretches in its own direction" {
  tab = open_list(commuters(33, "07:00", :elm_cross))
  tab.click(to_dunes)
  expect marked(tab) == ["Highfield", "Quarry Road"]
  tab.click("Line 3, 16:45 to Highfield")
  expect marked(tab) == ["Elm Cross", "Quarry Road"]
  expect run_of(tab).size == 9 and run_of(tab)[8] == "Highfield 17:08 0 33 0 0"
  tab.click("Riders")
  expect marked(tab).is_empty()
}

test "the run that's chosen comes into view, and fits a phone" {
  tab = open_tab("/")
  (width, height) = each((320, 700), (1280, 720))
  tab.resize(width, height)
  tab.click("Crowded buses")
  for name in ["Line 1, 07:50 to Larkhill", "Line 4, 08:00 to Science Park"] {
    tab.click(name)
    wait(1s)
    run = tab.bounding_box(css(".run"))
    expect tab.bounding_box(name).y >= 0.0 and run.y + run.height <= F64(height) + 1.0
    expect not tab.overflows_horizontally(css(".list-of-buses"))
    expect not tab.overflows_horizontally(css(".visits"))
  }
}

test "the download has the run of every bus that somebody rides, whatever is picked" {
  tab = open_list(crowded_morning)
  rows = download_rows(tab, "Download loads")
  expect rows.size == 28
    and rows[..10] == [
      "line,toward,departure,stop,time,on,likely_off,at_least,likely",
      "3,Dunes,07:00,Highfield,07:00,45,0,45,45",
      "3,Dunes,07:00,Quarry Road,07:03,10,0,16,55",
      "3,Dunes,07:00,Elm Cross,07:06,0,25,4,30",
      "3,Dunes,07:00,Library,07:09,0,0,4,30",
      "3,Dunes,07:00,Old Market,07:11,0,22,1,8",
      "3,Dunes,07:00,Weavers,07:14,0,0,1,8",
      "3,Dunes,07:00,Brickfields,07:17,0,0,1,8",
      "3,Dunes,07:00,Saltmarsh,07:20,0,0,1,8",
      "3,Dunes,07:00,Dunes,07:23,0,8,0,0",
    ]
  expect rows[10..19].all(row => row.starts_with("3,Highfield,16:45,"))
  expect rows[19..].all(row => row.starts_with("3,Highfield,17:00,"))
  for name in ["Line 1 Crosstown", "12:00–12:59", "Likely"] { tab.click(name) }
  expect download_rows(tab, "Download loads") == rows
}

test "the first made-up day's download has 9,993 rows, and agrees with the list and the chart" {
  tab = open_tab("/")
  tab.click("Crowded buses")
  rows = download_rows(tab, "Download loads")[1..]
    .map(row => row.split(',').list().map(cell => "{cell}"))
  expect rows.size == 9993

  tab.click("Show 86 more buses")
  var from_file = List<Text>()
  for run in rows.chunks_by(row => row[..3].join(" ")) {
    top = run.max_by(row => number_in(row[8])) else panic("a run has stops")
    at_least = run.map(row => number_in(row[7])).max() else panic("a run has stops")
    if number_in(top[8]) <= 32 { continue }
    from_file.push("{top[0]} | {top[2]} to {top[1]} | {top[8]} | from {top[3]} | {at_least}")
  }

  expect rows_of(tab).map(row => "{row.cut_last('|').0.trim()}").sorted() == from_file.sorted()

  for name in ["Riders", "Likely", "Chart line 2"] { tab.click(name) }
  leaving = rows.filter(row => row[1] == "Lighthouse" and row[3] != "Lighthouse")
  loads =
    leaving.group_by(row => copy row[3]).map((_, at_stop) => at_stop.map(row => number_in(row[8])))
  expect tab.texts(css(".load .outbound .aboard")).map(number_in) == loads.map(it => it.sum())
  expect tab.texts(css(".load .outbound .peak")).map(number_in) == loads.filter_map(it => it.max())
}
