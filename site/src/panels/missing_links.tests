import test_tabs { BrowserTab, css, open_tab }
import ../page_helpers { open_file, small_day }
import ../rules/helpers { header }

with test_tabs

// Besides the small day's, fay goes from Pinecrest to the University by way of Central, and back.
fn open_ranking() -> BrowserTab {
  tab = open_tab("/")
  open_file(
    tab,
    "links.csv",
    small_day + "\n" + """
      fay,09:00,2,Lighthouse,Pinecrest
      fay,09:40,4,Science Park,Central
      fay,15:00,4,Heath End,University
      fay,15:30,2,Pinecrest,Central
      """,
  )
  tab.click("Missing links")
  tab
}

fn rows_of(tab: BrowserTab) -> List<Text> { tab.texts(css(".links tbody tr")) }

test "journeys without a direct bus are ranked, and one that only changed by choice isn't" {
  tab = open_ranking()

  // ann and bo take 37, 47, 35 and 35 minutes, and fay takes 50 and 41. cy could have walked to
  // line 1.
  expect rows_of(tab) == ["1 Highfield ↔ Hospital 3 1 37 4", "2 Pinecrest ↔ University 2 4 50 2"]
  expect tab.has_text(css(".summary"), "Of the 8 journeys whose end is known, 6 (75%) have no")
  expect tab.texts(css(".focus span"))
    == ["They're 4.3 km apart, and the trip typically takes 37 minutes and 1 change of bus."]
}

// Each pair goes from line 3 to line 1 by way of Old Market, and the nth has n journeys.
fn open_pairs(pairs: Int) -> BrowserTab {
  homes = [
    ("Highfield", "Dunes"), ("Quarry Road", "Dunes"), ("Saltmarsh", "Highfield"),
    ("Dunes", "Highfield"),
  ]
  places = ["Guildhall", "Iron Bridge", "Foundry Lane", "Larkhill"]
  var text: Text = header
  for pair in 0..pairs {
    (home, toward) = homes[pair / 4]
    for rider in 0..=pair {
      card = "{pair}-{rider}"
      text.add("{card},07:00,3,{toward},{home}\n{card},07:20,1,Larkhill,Old Market\n")
      text.add("{card},17:00,1,Larkhill,{places[pair % 4]}\n")
    }
  }

  tab = open_tab("/")
  open_file(tab, "pairs.csv", text)
  tab.click("Missing links")
  tab
}

test "the ranking shows the top 12, and says when there are more" {
  tab = open_pairs(13)
  expect tab.texts(css(".links tbody tr > :last-child")).join(" ") == "13 12 11 10 9 8 7 6 5 4 3 2"
  expect rows_of(tab)[0] == "1 Dunes ↔ Guildhall 3 1 23 13"
  expect rows_of(tab)[11] == "12 Highfield ↔ Iron Bridge 3 1 29 2"
  expect tab.is_visible("These are the top 12 of 13 pairs of stops.")
  expect tab.has_text(css(".summary"), "91 (100%) have no line that passes within 400 m of both")

  whole = open_pairs(12)
  expect rows_of(whole).size == 12 and not whole.has_text(css(".links"), "These are the top")
}

test "a tie keeps its order, as in rows 10 and 11 of the first made-up day" {
  tab = open_tab("/")
  tab.click("Missing links")
  expect tab.texts(css(".links .row-link"))[9..11]
    == ["Shipyard ↔ Westgate", "Container Port ↔ Larkhill"]
  expect tab.texts(css(".links tbody tr > :last-child"))[9..11] == ["74", "74"]
}

test "a row that's clicked is drawn on the map, until it drops out of the ranking" {
  tab = open_ranking()
  tab.click("Pinecrest ↔ University")
  expect tab.texts(css(".focus b")) == ["Pinecrest ↔ University"]
  expect tab.texts(css(".links [aria-current=true]")) == ["Pinecrest ↔ University"]
  expect tab.attribute(css(".link.focused"), "d") == "M 415 50 Q 587 14 720 130"
  expect ["ferry", "campus", "market"].map(line => tab.count(css(".line-{line} .traffic")))
    == [4, 3, 0]

  tab.click("07:00–07:59")
  expect rows_of(tab) == ["1 Highfield ↔ Hospital 3 1 47 2"]
  expect tab.has_text(css(".summary"), "Of the 2 journeys whose end is known, 2 (100%) have no")
  expect tab.texts(css(".focus b")) == ["Highfield ↔ Hospital"]
}

test "a row that falls out of the top 12 gives way to the first" {
  tab = open_pairs(13)
  tab.click("Highfield")
  tab.click("Guildhall ↔ Highfield")
  tab.click("Every stop")
  expect tab.texts(css(".focus b")) == ["Dunes ↔ Guildhall"]
}

test "whatever is picked after a row, the link in focus is the table's marked row" {
  set_time_limit(120s)
  tab = open_tab("/")
  tab.click("Missing links")
  for name in ["08:00–08:59", "Central", "17:00–17:59", "Every stop", "Line 6 Docks", "All day"] {
    tab.click(css(".links tbody tr:last-child .row-link"))
    tab.click(name)
    expect tab.count(css(".focus b")) == 1
    expect tab.texts(css(".links [aria-current=true]")) == tab.texts(css(".focus b"))
  }
}

test "the map rings the ends of the row in focus, and draws the other links too" {
  tab = open_ranking()
  expect tab.attribute(css(".link:not(.focused)"), "d") == "M 415 50 Q 587 14 720 130"
  expect tab.count(css(".end")) == 2
  expect tab.count(css(".end[cx='170'][cy='60']")) == 1
  expect tab.count(css(".end[cx='850'][cy='290']")) == 1
  expect open_pairs(13).count(css("path.link")) == 6
}

test "sorting by minutes keeps each row's rank" {
  tab = open_ranking()
  for _ in 0..2 { tab.click("Minutes") }
  expect rows_of(tab).map(row => row.first_bytes(1)) == ["2", "1"]
}

test "an empty ranking says so, and draws no link" {
  tab = open_ranking()
  tab.click("Orchard Row")
  expect tab.has_text(css(".links"), "There are none here.")
    and tab.count(css(".link.focused")) == 0
}
