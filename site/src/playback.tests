import test_tabs { BrowserTab, css, wait }
import ./page_helpers { anns_day, ledger_of, open_file, open_rows, open_small_day, open_taps }
import ./rules/helpers { as_rows, crowded_morning, header, one_way }

with test_tabs

fn picks_of(tab: BrowserTab) -> List<Text> { tab.texts(css(".pick")) }

fn playing() -> BrowserTab {
  tab = open_small_day()
  tab.set_frame_rate(10)
  tab.click("Play the day")
  tab
}

test "the day plays from its first hour, with the buses that are on the road" {
  tab = playing()
  wait(1s)
  tab.click("Pause")
  expect picks_of(tab) == ["07:00–07:59"]

  // Only ann and bo are out so early, on line 3.
  expect tab.texts(css(".bus.line-market")) == ["2"] and tab.count(css(".bus")) == 1
  paused_at = tab.texts(css(".clock time"))
  wait(5s)
  expect tab.texts(css(".clock time")) == paused_at and paused_at[0].starts_with("07:0")

  tab.click("Play the day")
  wait(10s)
  expect picks_of(tab) == ["08:00–08:59"]
}

test "six minutes pass in a second" {
  tab = playing()
  wait(1.1s)
  expect tab.texts(css(".clock time")) == ["07:06"]
  wait(5s)
  expect tab.texts(css(".clock time")) == ["07:36"]
}

test "picking an hour jumps there, and the day stops after its last" {
  tab = playing()
  tab.click("17:00–17:59")
  wait(1s)
  expect tab.texts(css(".clock time"))[0].starts_with("17:0")
  wait(10s)
  expect tab.is_visible("Play the day")
    and picks_of(tab).is_empty()
    and tab.count(css(".clock")) == 0
}

test "letting go of the hour stops the day, and puts the buses away" {
  tab = playing()
  wait(1s)
  expect tab.count(css(".bus")) == 1
  tab.click("All day")
  wait(1s)
  expect tab.is_visible("Play the day") and picks_of(tab).is_empty() and tab.count(css(".bus")) == 0
}

test "from an hour after the last tap, the day plays from its start" {
  tab = open_small_day()
  tab.click("22:00–22:59")
  tab.click("Play the day")
  expect picks_of(tab) == ["07:00–07:59"]
}

test "the day plays from the picked hour, even if that's its last" {
  tab = open_small_day()
  tab.set_frame_rate(10)
  tab.click("17:00–17:59")
  tab.click("Play the day")
  wait(1s)
  tab.click("Pause")
  expect picks_of(tab) == ["17:00–17:59"] and tab.texts(css(".clock time"))[0].starts_with("17:0")
}

test "a file that's opened while the day plays takes over the buses and the figures" {
  tab = playing()
  wait(1s)
  open_file(tab, "one.csv", header + "a,07:00,2,Lighthouse,Pinecrest")
  expect tab.texts(css(".bus.line-ferry")) == ["0"] and tab.count(css(".bus")) == 1
  expect ledger_of(tab) == ["1", "0", "1"]
  wait(10s)
  expect tab.is_visible("Play the day") and picks_of(tab).is_empty()
}

test "a bus shows all of its riders, wherever the selected ones boarded" {
  tab = playing()
  wait(1s)
  tab.click("Pause")
  tab.click("Old Market")
  expect tab.texts(css(".bus")) == ["2"] and tab.attribute(css(".bus circle"), "r") == "7.8"
}

test "a selected line shows only its own buses" {
  tab = playing()
  wait(1s)
  tab.click("Pause")
  tab.click("Line 1 Crosstown")
  expect tab.count(css(".bus")) == 0
  tab.click("Line 3 Market")
  expect tab.count(css(".bus")) == 1
}

test "the day plays on until its last rider has got off" {
  // The second ride gets to Pinecrest at 18:20.
  tab = open_small_day()
  open_file(
    tab,
    "late.csv",
    header + """
      a,08:00,2,Lighthouse,Pinecrest
      a,17:59,2,Pinecrest,Lighthouse
      """,
  )
  tab.set_frame_rate(10)
  tab.click("17:00–17:59")
  tab.click("Play the day")
  wait(11s)
  expect picks_of(tab) == ["18:00–18:59"] and tab.texts(css(".bus")) == ["1"]
  wait(10s)
  expect tab.is_visible("Play the day") and picks_of(tab).is_empty()
}

test "a bus shows its one-way riders as far as the next stop" {
  // It leaves Quarry Road at 07:03.
  tab = open_rows(anns_day + as_rows(one_way(60, "07:00", :highfield)))
  tab.set_frame_rate(10)
  tab.click("Play the day")
  wait(400ms)
  expect tab.texts(css(".clock time")) == ["07:02"]
  expect tab.texts(css(".bus.crowding-packed")) == ["61"]
  wait(200ms)
  expect tab.texts(css(".clock time")) == ["07:03"]
  expect tab.texts(css(".bus.crowding-seated")) == ["1"]
  expect tab.texts(css(".clock small")) == ["Each bus carries at least this many"]
}

test "on Likely, a bus shows its likely load, whatever is picked and whichever tab is open" {
  // It leaves Quarry Road at 07:03, and Elm Cross at 07:06.
  tab = open_taps(crowded_morning)
  tab.set_frame_rate(10)
  tab.click("Play the day")
  wait(800ms)
  for name in ["Pause", "Missing links", "Old Market"] { tab.click(name) }
  expect tab.texts(css(".clock time")) == ["07:04"]
  expect tab.texts(css(".bus.crowding-seated")) == ["16"]

  tab.click("Likely")
  expect tab.texts(css(".bus.crowding-packed")) == ["55"]
  expect tab.texts(css(".clock small")) == ["Each bus likely carries this many"]
  tab.click("Play the day")
  wait(500ms)
  expect tab.texts(css(".bus.crowding-seated")) == ["30"]
}
