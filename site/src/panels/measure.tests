import test_tabs { BrowserTab, css }
import ../page_helpers { column, ledger_of, open_rows, open_taps }
import ../rules/helpers { as_rows, commuters, crowded_morning, one_way }

with test_tabs

fn tip(tab: BrowserTab, row: Int) -> Text? {
  tab.attribute(css(".load li:nth-child({row}) .outbound .bars"), "data-tip")
}

// How long each part of a bar toward Dunes is, in percent.
fn widths(tab: BrowserTab, row: Int) -> List<Text> {
  parts = [
    ".from-here:not(.estimated)", ".others:not(.estimated)", ".from-here.estimated",
    ".others.estimated", ".unknown",
  ]
  parts.map(part => {
    style = tab.attribute(css(".load li:nth-child({row}) .outbound {part}"), "style") else ""
    (style.strip_prefix("width: ")?.strip_suffix("%;")?.to_float()
      else panic("it has a width")).to_fixed(0)
  })
}

test "the chart starts on At least, and on Likely its totals, peaks and colors are likely ones" {
  tab = open_taps(crowded_morning)
  expect tab.texts(css(".measure [aria-pressed=true]")) == ["At least"]
  expect tab.count(css(".load .estimated")) == 0
  at_least = tab.texts(css(".load"))

  tab.click("Likely")
  expect column(tab, ".outbound .aboard") == "45 55 30 30 8 8 8 8"
  expect column(tab, ".outbound .peak") == "45 55 30 30 8 8 8 8"
  expect column(tab, ".peak.crowding-packed") == "55"
    and column(tab, ".peak.crowding-standing") == "45"
  expect tab.texts(css(".directions span")) == ["Fullest bus, likely", "Fullest bus, likely"]
  expect column(tab, ".fullest")
    == "The fullest bus left Quarry Road for Dunes at 07:03, with likely 55 riders."
  for i, maybe in [0, 0, 23, 23, 42, 42, 42, 42] {
    expect tip(tab, i + 1) is some(it) and it.ends_with("up to {maybe} more whose exit is unknown")
  }

  tab.click("At least")
  expect tab.texts(css(".load")) == at_least
  expect column(tab, ".fullest")
    == "The fullest bus left Highfield for Dunes at 07:00, with at least 45 riders."
}

test "estimated riders are drawn apart from sure ones, and count for the stop they came from" {
  tab = open_taps(crowded_morning)
  tab.click("Likely")
  expect tab.is_visible("Likely aboard, estimated")

  // Of the longest bar's 55, Elm Cross has 4 who are sure, 26 estimated and 23 maybe aboard.
  expect widths(tab, 3) == ["0", "7", "0", "47", "42"]
  tab.click("Highfield")
  expect tip(tab, 2)
    == "55 likely aboard (45 from Highfield), 39 of them estimated, and up to 0 more whose exit is unknown"
  expect widths(tab, 2) == ["11", "18", "71", "0", "0"]
}

test "an estimate follows the walk, and isn't changed by a picked hour" {
  // The 08:00 has no inferred rides, so its pattern is the 07:00's, if that walk of 510 m is
  // allowed.
  tab = open_rows(
    ["a,07:00,3,Dunes,Highfield\n", "a,17:00,1,Larkhill,Guildhall\n"]
      + as_rows(one_way(40, "08:00", :highfield))
  )
  for name in ["Likely", "08:00–08:59"] { tab.click(name) }
  expect column(tab, ".outbound .aboard") == "40 0 0 0 0 0 0 0"
  tab.type("Longest walk", "550")
  expect column(tab, ".outbound .aboard") == "40 40 40 40 0 0 0 0"
}

test "the switch doesn't change which line is charted" {
  // After 08:00, line 2 has at least 8 riders. Line 3 has at least 2, but likely 22.
  tab = open_rows(
    as_rows(commuters(1, "07:45", :dunes) + one_way(10, "07:45", :highfield))
      + ["b,07:59,2,Pinecrest,Lighthouse\n", "b,17:00,2,Lighthouse,Pinecrest\n"]
  )
  for name in ["08:00–08:59", "Likely"] { tab.click(name) }
  expect column(tab, ".choices [aria-pressed=true]") == "2"
  tab.click("Chart line 3")
  tab.click("At least")
  expect column(tab, ".choices [aria-pressed=true]") == "3"
}

// The ledger, the journeys, the map's line widths, the ranking and the download of taps.
fn all_but_loads(tab: BrowserTab) -> List<Text> {
  tab.click("Riders")
  var seen = tab.texts(css(".ledger, .flows"))
  for stretch in 3..=10 {
    seen.push(
      tab.attribute(css(".line-market .traffic:nth-child({stretch})"), "stroke-width") else ""
    )
  }

  tab.click("Missing links")
  tab.click("Download")
  seen + tab.texts(css(".links")) + [(tab.downloads().last() else panic("it was saved")).text()]
}

test "an estimate never becomes an exit" {
  tab = open_taps(crowded_morning)
  expect ledger_of(tab) == ["61", "12", "49"]
  before = all_but_loads(tab)
  tab.click("Likely")
  expect all_but_loads(tab) == before and ledger_of(tab) == ["61", "12", "49"]
}
