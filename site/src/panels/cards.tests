import test_tabs { BrowserTab, css, open_tab }
import ../page_helpers { open_file, open_rows, open_small_day, school_day }
import ../rules/day { Day }
import ../rules/helpers { header }
import ../rules/taps { on_town_lines }
import ../sample/sample
import ../words { hour_span }

with test_tabs

fn open_cards() -> BrowserTab {
  tab = open_small_day()
  tab.click("Follow a card")
  tab
}

fn card_of(tab: BrowserTab) -> Text {
  tab.texts(css(".diary h3")).join("").replace(" with such a ride", "")
}

test "the outcomes add up to the taps, and each leads to its cards" {
  tab = open_cards()
  expect tab.texts(css(".outcome b")) == ["9", "3", "1", "0", "1", "0", "0"]
  expect tab.is_disabled("The bus heads away 0")
  tab.click("Too far to walk 1")
  expect card_of(tab) == "Card ed 1 of 1" and tab.is_disabled("Next card")
  expect tab.texts(css(".ends")) == ["08:00 1 Westgate → Eastbank", "08:45 7 Arcade → unknown"]
  expect tab.texts(css(".ride[aria-pressed=true] .why")) == [
    "This is the day's last ride, and the day began at Westgate. This bus gets no nearer than Ropewalk, 3,902 m away.",
  ]
}

test "a ride that leaves no time for the walk is counted as too soon" {
  tab = open_cards()
  open_file(
    tab,
    "rushed.csv",
    header + """
      a,07:00,3,Dunes,Highfield
      a,07:09,1,Larkhill,Old Market
      """,
  )
  expect tab.texts(css(".outcome b")) == ["0", "0", "0", "1", "0", "1", "0"]
}

test "the map draws the ride in focus, and the walk that it allows" {
  tab = open_cards()
  tab.click("Too far to walk 1")
  expect tab.attribute(css(".focused .ride.lost"), "d") == "M 720 315 L 720 445 L 720 530 L 720 610"
  expect tab.texts(css(".pin")) == ["on", "?"]

  tab.click(css(".diary .ride[aria-pressed=false]"))
  expect tab.texts(css(".pin")) == ["on", "off"]
  expect tab.attribute(css(".pin", text: "on"), "transform") == "translate(70 430)"
  expect tab.attribute(css(".pin", text: "off"), "transform") == "translate(680 360)"
  expect tab.attribute(css(".stroll"), "d") == "M 680 360 L 720 315"
  expect ["cx", "cy", "r"].map(name => tab.attribute(css(".walkable"), name))
    == ["720", "315", "66.7"]

  // The same ride stays in focus when a shorter walk takes its exit away.
  tab.type("Longest walk", "300")
  expect tab.texts(css(".ride[aria-pressed=true] .ends")) == ["08:00 1 Westgate → unknown"]
  expect tab.attribute(css(".walkable"), "r") == "50.0" and card_of(tab) == "Card ed 2 of 2"
  expect tab.texts(css(".outcome b")) == ["7", "3", "1", "0", "3", "0", "0"]
}

test "the cards go round in a circle, and follow the selection" {
  tab = open_cards()
  expect card_of(tab) == "Card ann 1 of 4"
  tab.click("Previous card")
  expect card_of(tab) == "Card ed 4 of 4"
  tab.click("Next card")
  tab.click("Next card")
  tab.click("Highfield")
  expect card_of(tab) == "Card bo 2 of 2"
  tab.click("08:00–08:59")
  expect card_of(tab) == "Card di 1 of 1"
  expect tab.texts(css(".why")) == ["The card wasn't tapped again, so there's nothing to go on."]
  tab.click("12:00–12:59")
  expect tab.is_visible("Nobody boarded, so there's no card to follow.")
    and tab.count(css(".pin")) == 0
}

test "the outcomes count the selected rides, and lead to a selected one" {
  tab = open_cards()
  tab.click("Line 3 Market")
  expect tab.texts(css(".outcome b")) == ["2", "2", "1", "0", "0", "0", "0"]
  expect tab.texts(css(".outcome[aria-pressed=true]")) == ["By the next boarding 2"]

  tab.click("Line 1 Crosstown")
  tab.click("By the day's first stop 1")
  expect tab.texts(css(".outcome[aria-pressed=true]")) == ["By the day's first stop 1"]
  expect tab.texts(css(".ride[aria-pressed=true] .ends")) == ["17:45 1 Central → Orchard Row"]
}

test "a card's whole day is shown, and a ride that isn't selected can be followed" {
  tab = open_cards()
  tab.click("Museum")
  expect tab.texts(css(".ends")) == [
    "08:03 1 Orchard Row → Central",
    "17:38 2 Museum → Central",
    "17:45 1 Central → Orchard Row",
  ]
  tab.click(css(".diary time", text: "17:45"))
  expect tab.texts(css(".ride[aria-pressed=true] .ends")) == ["17:45 1 Central → Orchard Row"]

  // No selected ride has that outcome.
  expect card_of(tab) == "Card cy" and tab.count(css(".outcome[aria-pressed=true]")) == 0
}

test "a followed ride gives way to the first selected one when another file lacks it" {
  tab = open_cards()
  tab.click("Line 3 Market")
  tab.click("By the day's first stop 2")
  open_file(
    tab,
    "other.csv",
    header + """
      ann,06:00,2,Lighthouse,Pinecrest
      ann,09:00,3,Dunes,Library
      bo,10:00,3,Dunes,Weavers
      """,
  )
  expect tab.texts(css(".ride[aria-pressed=true] .ends")) == ["09:00 3 Library → unknown"]
}

test "a made-up rider's true exit is given when the guess missed it" {
  tab = open_tab("/")
  tab.click("Follow a card")
  tab.click(css(".outcomes section:last-child .outcome:first-of-type"))
  expect tab.has_text(css(".truth"), "This made-up rider really got off at ")
  expect open_cards().count(css(".truth")) == 0
}

test "a wrong guess is owned up to, and a right one isn't" {
  made_up = sample.make_up(1)
  rides = Day(on_town_lines(made_up.taps), 400).rides
  wrong = rides.first_where(
    ride => ride.exit is :inferred(_) and ride.exit_stop() != made_up.true_exits[ride.tap]
  ) else panic("some guesses are wrong")

  // These picks make that ride's card the first one.
  tab = open_tab("/")
  line = wrong.tap.route.line
  for name in [
    "Follow a card",
    wrong.tap.stop().label,
    "Line {line.number} {line.label}",
    hour_span(wrong.tap.hour()),
  ] {
    tab.click(name)
  }

  expect card_of(tab).starts_with("Card {wrong.tap.card} ")
  missed = rides.filter(
    ride => ride.tap.card == wrong.tap.card and ride.exit_stop() != made_up.true_exits[ride.tap]
  )
  expect tab.texts(css(".truth")) == missed.map(
    ride => "This made-up rider really got off at {made_up.true_exits[ride.tap].label}."
  )
}

test "each of two taps in the same minute on a shared card can be followed" {
  tab = open_cards()
  open_file(
    tab,
    "shared.csv",
    header + """
      a,08:00,2,Lighthouse,Pinecrest
      a,08:00,2,Lighthouse,Pinecrest
      a,17:10,2,Pinecrest,Central
      """,
  )
  expect tab.texts(css(".outcome b")) == ["2", "1", "0", "0", "0", "0", "0"]
  for row in [2, 1] {
    tab.click(css(".diary :nth-child({row} of li:has(.ride)) .ride"))
    expect tab.count(css(".ride[aria-pressed=true]")) == 1
    expect tab.texts(css(".diary :nth-child({row} of li:has(.ride)) [aria-pressed=true] .ends"))
      == ["08:00 2 Pinecrest → Central"]
  }
}

test "a card's story names the other line, and the map shows only a stop that's in town" {
  tab = open_rows(school_day())
  tab.click("Follow a card")
  expect tab.texts(css(".why"))[0]
    == "The card next boards on another line, “S1”, at Library, at 07:15. This bus calls there."
  expect ["cx", "cy"].map(name => tab.attribute(css(".walkable"), name)) == ["320", "295"]

  open_file(tab, "far.csv", header + school_day(stop: "Far Away").join(""))
  tab.click("Other line, stop unknown 1")
  expect tab.texts(css(".ride[aria-pressed=true] .why")) == [
    "The card next boards on another line, “S1”, at 07:15. That wasn't at one of the town's stops, so there's nothing to go on.",
  ]
  expect tab.texts(css(".pin")) == ["on", "?"] and tab.count(css(".walkable")) == 0
}
