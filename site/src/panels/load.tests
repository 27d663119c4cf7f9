import test_tabs { BrowserTab, css, role, wait }
import ../page_helpers { anns_day, column, ledger_of, open_file, open_rows, open_small_day }
import ../rules/helpers { as_rows, header, one_way }
import ../words { hour_span }

with test_tabs

test "the busiest line is charted, with riders and the fullest bus for each direction" {
  tab = open_small_day()
  expect column(tab, "h3").starts_with("Load along line 1")
  expect column(tab, ".directions b") == "↓ to Larkhill ↑ to Westgate"

  // Outbound, ed rides from Westgate to Eastbank, and cy is on the same bus from Orchard Row to
  // Central. ann and bo take different buses from Old Market to the Hospital.
  expect column(tab, ".outbound .aboard") == "1 2 2 4 4 3 3 2 2 0"
  expect column(tab, ".outbound .peak") == "1 2 2 2 2 1 1 1 1 0"
  expect column(tab, ".inbound .aboard") == "0 1 1 3 3 2 2 2 2 0"
  expect column(tab, ".fullest")
    == "The fullest bus left Orchard Row for Larkhill at 08:03, with at least 2 riders."
}

test "an hour narrows the load to the buses that ran in it" {
  tab = open_small_day()
  tab.click("Line 1 Crosstown")
  tab.click("07:00–07:59")
  expect column(tab, ".outbound .aboard") == "0 0 0 2 2 2 2 2 2 0"
  expect column(tab, ".inbound .aboard") == "0 0 0 0 0 0 0 0 0 0"
}

test "the fullest bus is named when it's an inbound one" {
  // ann and bo share the 17:03 from the Hospital, and cy boards a later bus.
  tab = open_small_day()
  tab.click("17:00–17:59")
  expect column(tab, ".inbound .peak") == "0 1 1 2 2 2 2 2 2 0"
  expect column(tab, ".fullest")
    == "The fullest bus left Hospital for Westgate at 17:03, with at least 2 riders."
}

test "the chart is of the selection's busiest line, with both directions to one scale" {
  // Line 1 has the most taps of the day, but only line 3 is boarded at Old Market in this hour.
  tab = open_small_day()
  expect tab.attribute(css(".load li:nth-child(6) .inbound .others"), "style") == "width: 75%;"
  tab.click("Old Market")
  tab.click("17:00–17:59")
  expect column(tab, "h3").starts_with("Load along line 3")
  expect column(tab, ".choices [aria-pressed=true]") == "3"
}

// This rider's bus leaves Brickfields and Saltmarsh after 08:00.
const to_the_dunes: List<Text> = ["a,07:45,3,Dunes,Highfield\n", "a,17:00,3,Highfield,Dunes\n"]

test "in an hour with no taps, the chart starts on the line that has riders" {
  tab = open_rows(to_the_dunes)
  tab.click("08:00–08:59")
  expect ledger_of(tab)[0] == "0" and column(tab, "h3").starts_with("Load along line 3")
  expect column(tab, ".outbound .aboard") == "0 0 0 0 0 0 1 1"
}

test "with no selected taps, no line on offer has more riders than the one that's charted" {
  set_time_limit(120s)

  // After 08:00, lines 2 and 5 tie with 8 riders each, summed over their stops. Line 1 has the most
  // who are maybe aboard, line 4 has the fullest bus, and line 6 beats it only both ways together.
  tab = open_rows(
    to_the_dunes
      + ["b,07:59,2,Pinecrest,Lighthouse\n", "b,17:00,2,Lighthouse,Pinecrest\n"]
      + ["c,07:59,5,St Anne's,Cedar Heights\n", "c,17:00,5,Cedar Heights,St Anne's\n"]
      + List.filled(9, "d,07:50,1,Larkhill,Westgate\n")
      + List.filled(3, "e,07:59,4,Science Park,Heath End\n")
      + List.filled(2, "f,07:59,6,Container Port,Weavers\ng,07:59,6,Weavers,Container Port\n")
  )
  tab.click(each("08:00–08:59", "12:00–12:59"))
  for stop in [none, "Old Market", "Central", "Linden Park", "Theater", "Observatory", "Vicarage"] {
    if stop is some(name) { tab.click(name) }
    expect ledger_of(tab)[0] == "0"
    charted = column(tab, ".choices [aria-pressed=true]")
    var most = -1, expected = ""
    for number in tab.texts(css(".load .choices button")) {
      tab.click("Chart line {number}")
      riders = tab.texts(css(".load .aboard")).filter_map(figure => figure.to_int()).sum()
      if riders > most {
        most = riders
        expected = number
      }
    }

    expect charted == expected
  }
}

test "an unknown ride is maybe aboard only in the hour that its bus runs" {
  tab = open_small_day()
  tab.click("Line 3 Market")
  second_stretch = css(".load li:nth-child(2) .outbound .bars")
  tab.click("07:00–07:59")
  expect tab.attribute(second_stretch, "data-tip")
    == "2 aboard, and up to 0 more whose exit is unknown"
  tab.click("08:00–08:59")
  expect tab.attribute(second_stretch, "data-tip")
    == "0 aboard, and up to 1 more whose exit is unknown"
}

test "a stop's own riders stand out, and an unknown ride is counted for just one stop" {
  tab = open_small_day()
  tab.click("Highfield")
  expect column(tab, ".outbound .aboard") == "3 2 2 2 0 0 0 0"
  expect tab.attribute(css(".load li.selected .outbound .bars"), "data-tip")
    == "3 aboard (3 from Highfield), and up to 0 more whose exit is unknown"
  expect tab.attribute(css(".load li:nth-child(8) .outbound .unknown"), "style") is some(style)
    and style.starts_with("width: 33.3")

  // Of the four who leave Old Market for Larkhill, two have just boarded.
  tab.click("Old Market")
  tab.click("Line 1 Crosstown")
  for part in [".from-here", ".others"] {
    expect tab.attribute(css(".selected .outbound {part}"), "style") == "width: 50%;"
  }
}

test "another line can be charted without selecting it, until a stop is picked" {
  tab = open_small_day()
  tab.click("Chart line 2")
  expect column(tab, ".outbound .aboard") == "0 0 0 1 0 0 0 0" and tab.count(css(".pick")) == 0
  tab.click("Central")
  expect column(tab, "h3").starts_with("Load along line 1")
    and column(tab, ".choices button") == "1 2 4"
  tab.click("Chart line 2")
  tab.click("Line 4 Campus")
  expect column(tab, "h3").starts_with("Load along line 4") and tab.count(css(".fullest")) == 0
  expect tab.count(css(".choices button")) == 0
}

test "a bus is marked when its riders have to stand, and when it's packed" {
  var text: Text = header
  for card in 0..49 {
    work = if card < 16 { "Reservoir" } else { "Linden Park" }
    text.add("{card},08:00,2,Lighthouse,Pinecrest\n{card},{10 + card % 8}:00,2,Pinecrest,{work}\n")
  }

  tab = open_small_day()
  open_file(tab, "rush.csv", text)
  expect column(tab, ".peak.crowding-packed") == "49"
    and column(tab, ".peak.crowding-standing") == "33"
}

test "one-way riders are aboard as far as the next stop, and maybe aboard after that" {
  tab = open_rows(anns_day + as_rows(one_way(60, "07:00", :highfield)))
  expect ledger_of(tab) == ["64", "4", "60"]
  tips = [1, 2, 5].map(
    row => tab.attribute(css(".load li:nth-child({row}) .outbound .bars"), "data-tip")
  )
  expect tips == [
    "61 aboard, and up to 0 more whose exit is unknown",
    "1 aboard, and up to 60 more whose exit is unknown",
    "0 aboard, and up to 60 more whose exit is unknown",
  ]
  expect column(tab, ".peak.crowding-packed") == "61"
  expect tab.texts(css(".directions span")) == ["Fullest bus, at least", "Fullest bus, at least"]
  expect column(tab, ".fullest")
    == "The fullest bus left Highfield for Dunes at 07:00, with at least 61 riders."

  // Only ann's rides widen the map's lines, so all of her stretches are as wide.
  expect tab.count(css(".line-market .traffic")) == 4
  expect tab.count(css(".traffic:not([stroke-width='13.0'])")) == 0

  tab.click("Highfield")
  expect tab.attribute(css(".load li.selected .outbound .bars"), "data-tip")
    == "61 aboard (61 from Highfield), and up to 0 more whose exit is unknown"
}

test "a bus that leaves just before 04:00 is in the day's first hour, with its riders' taps" {
  // The nearest bus to this tap leaves Central at 03:56, and the Courthouse at 03:59.
  tab = open_small_day()
  open_file(
    tab,
    "early.csv",
    header + """
      a,04:00,2,Lighthouse,Central
      a,17:00,2,Pinecrest,Fish Market
      """,
  )
  tab.click("04:00–04:59")
  expect column(tab, ".outbound .aboard") == "0 0 0 0 1 1 0 0"
}

test "the hour after the last tap can be picked, if its bus is still carrying somebody" {
  // The 00:56 from Central leaves the Fish Market at 01:01.
  tab = open_small_day()
  open_file(
    tab,
    "late.csv",
    header + """
      a,19:00,2,Pinecrest,Lighthouse
      a,00:56,2,Lighthouse,Central
      """,
  )
  expect tab.is_visible("01:00–01:59")
  tab.click("01:00–01:59")
  tab.click("Line 2 Ferry")
  expect column(tab, ".outbound .aboard") == "0 0 0 0 0 0 1 1"
}

// The riders who are aboard and maybe aboard on each stretch, as the chart's tips give them.
fn riders_in(tab: BrowserTab) -> List<Int> {
  [1, 2, 3, 4, 5, 6].flat_map(row => ["outbound", "inbound"].flat_map(side => {
    bars = css(".load li:nth-child({row}) .{side} .bars")
    tip = if tab.count(bars) == 0 { "" } else { tab.attribute(bars, "data-tip") else "" }
    tip.words().list().filter_map(word => word.to_int())
  }))
}

test "the hours that can be picked add up to the whole day's load, wherever the day's ends are" {
  set_time_limit(120s)
  (first, last) =
    each(("04:00", "03:59"), ("05:00", "00:59"), ("04:30", "02:00"), ("07:00", "02:59"))

  // Everyone boards line 7 first thing and last thing, at every pair of its stops.
  var text: Text = header
  stops = Line.eastside.outbound().calls().map(call => call.stop.label)
  for out in stops {
    for back in stops {
      text.add("{out}{back},{first},7,East Pier,{out}\n{out}{back},{last},7,University,{back}\n")
    }
  }

  tab = open_small_day()
  open_file(tab, "ends.csv", text)
  tab.click("Line 7 Eastside")
  var unseen = riders_in(tab)

  // Every figure has riders in it, except that nobody is maybe aboard from a route's first stop.
  expect unseen.size == 20 and unseen.count(riders => riders > 0) == 18
  expect unseen[1] == 0 and unseen[19] == 0
  for hour in 4..28 {
    if not tab.is_visible(hour_span(hour)) { continue }
    tab.click(hour_span(hour))
    for i, riders in riders_in(tab) { unseen[i] -= riders }
  }

  expect unseen == List.filled(20, 0)
}

test "how many are maybe aboard can be found out from the keyboard" {
  tab = open_small_day()
  tab.click("Chart line 3")
  tab.focus("Chart line 7")
  for _ in 0..2 { tab.press("tab") }
  wait(1s)
  expect tab.texts(role(:tooltip)) == ["2 aboard, and up to 1 more whose exit is unknown"]
}
