import test_tabs { css }
import ../city/lines { Line }
import ../city/stops { meters_between }
import ../page_helpers {
  anns_day, download_rows, exits_of, ledger_of, note_of, open_rows, school_day,
}
import ./files/tap_file { read_taps }
import ./helpers { at, day_of, header, tap }
import ./journeys { link }
import ./taps { clock_time }

fn exit_stops(taps: [Tap]) -> List<Stop?> { day_of(taps, 400).rides.map(ride => ride.exit_stop()) }

test "each exit comes from the next boarding, and the last from the day's first stop" {
  taps = [
    tap("a", "07:30", Line.market.outbound(), :highfield),
    tap("a", "07:50", Line.crosstown.outbound(), :old_market),
    tap("a", "17:00", Line.northern.inbound(), :st_annes),
    tap("a", "17:30", Line.market.inbound(), :elm_cross),
  ]
  expect exit_stops(taps) == [:old_market, :hospital, :elm_cross, :highfield]
  expect exit_stops(taps.reversed()) == exit_stops(taps)
}

test "one card's taps say nothing about another's" {
  taps = [
    tap("a", "07:30", Line.ferry.outbound(), :pinecrest),
    tap("b", "17:00", Line.ferry.inbound(), :central),
  ]
  expect day_of(taps, 400).rides.all(ride => ride.exit == :unknown(:only_tap))
}

test "a ride after midnight is the day's last" {
  taps = [
    tap("a", "00:20", Line.ferry.inbound(), :central),
    tap("a", "19:00", Line.ferry.outbound(), :pinecrest),
  ]
  expect day_of(taps, 400).rides.map(ride => ride.clue)
    == [:next_boarding(:on_town_line(taps[0])), :first_boarding(:on_town_line(taps[1]))]
}

test "a card's taps in one minute are taken in the order that they're given" {
  north = tap("a", "08:00", Line.ferry.inbound(), :central)
  south = tap("a", "08:00", Line.ferry.outbound(), :central)
  home = tap("a", "17:00", Line.ferry.inbound(), :lighthouse)
  expect exit_stops([home, north, south]) == [none, :lighthouse, :central]
  expect exit_stops([home, south, north]) == [none, none, :central]
}

test "equal taps are one boarding wherever they are, and its first row sets its order" {
  north = tap("a", "08:00", Line.ferry.inbound(), :central)
  south = tap("a", "08:00", Line.ferry.outbound(), :central)
  home = tap("a", "17:00", Line.ferry.inbound(), :lighthouse)
  expect exit_stops([north, south, home, north]) == [none, none, :lighthouse, :central]
  expect exit_stops([south, north, home, south]) == [none, none, none, :central]
  expect exit_stops([home, north, south, home, south])
    == [none, :lighthouse, :lighthouse, :central, :central]
}

expect day_of([], 400).rides.is_empty()

test "two riders on a card's only boarding are both aboard, with no exit" with test_tabs {
  tab = open_rows([anns_day[0], anns_day[0]])
  expect ledger_of(tab) == ["2", "0", "2"]
  expect tab.texts(css(".load li:first-child .outbound :is(.aboard, .peak)")) == ["2", "2"]
  tab.click("Download")
  expect tab.downloads()[0].text().lines()[1..]
    == ["ann,07:00,3,Dunes,Highfield,,,only_tap", "ann,07:00,3,Dunes,Highfield,,,only_tap"]
}

test "a ride ends where its card next boards, even if that's on another line" with test_tabs {
  tab = open_rows(school_day())
  expect exits_of(tab) == ["Library 07:09", "Highfield 17:23"]
  expect ledger_of(tab) == ["2", "2", "0"]
  expect note_of(tab) == ["1 tap on another line was left out: S1 1."]
}

test "a boarding on another line is put to the usual tests, and is no clue to another card"
    with test_tabs {
  expect exits_of(open_rows(school_day(time: "07:08"))) == ["too_soon", "Highfield 17:23"]
  expect exits_of(open_rows(school_day().map(row => row.replace("a,07:15", "z,07:15"))))
    == ["Dunes 07:23", "Highfield 17:23"]
}

test "a ride is unknown if it needs a boarding that isn't at one of the town's stops"
    with test_tabs {
  rows = school_day(stop: each("Far Away", ""))
  tab = open_rows(rows)
  expect ledger_of(tab) == ["2", "1", "1"]
  expect download_rows(tab, "Download")[1..]
    == ["a,07:00,3,Dunes,Highfield,,,other_line", "a,17:00,3,Highfield,Dunes,Highfield,17:23,"]
  tab.click("Follow a card")
  expect tab.texts(css(".outcome b")) == ["0", "1", "0", "0", "0", "0", "1"]
  expect exits_of(open_rows(rows[..2])) == ["other_line"]
}

test "a boarding on another line can be the day's first stop, or come after the last ride"
    with test_tabs {
  time = each("06:00", "17:30")
  expect exits_of(open_rows(school_day(time: time))) == ["Dunes 07:23", "Library 17:14"]
  expect exits_of(open_rows(school_day(time: time, stop: "Far Away")))
    == ["Dunes 07:23", "other_line"]
}

test "equal rows on another line are one boarding, whatever the case of their stop" with test_tabs {
  (stop, first_exit) = each(("FAR AWAY", "Dunes 07:23"), ("Gate 2", "other_line"))
  tab = open_rows([
    "a,07:00,S1,,Far Away\n",
    "a,07:00,3,Dunes,Highfield\n",
    "a,07:00,S1,,{stop}\n",
    "a,17:00,3,Highfield,Dunes\n",
  ])
  expect exits_of(tab) == [first_exit, "other_line"]
  expect ledger_of(tab) == if stop == "Gate 2" { ["2", "0", "2"] } else { ["2", "1", "1"] }
  expect note_of(tab) == ["2 taps on other lines were left out: S1 2."]
}

// A row of a file. There are few of each cell, so that rows share minutes and are often equal.
data DrawnRow { is_a: Bool, time: u8, place: u8 }
data Cells { card: Text, minute: Int, line: Text, toward: Text, stop: Text }

const times: List<Text> = ["07:00", "07:08", "07:15", "07:35", "00:30"]

const places: List<(Text, Text, Text)> = [
  ("3", "Dunes", "Highfield"),
  ("1", "Larkhill", "Old Market"),
  ("3", "Highfield", "Dunes"),
  ("S1", "Academy", "Old Market"),
  ("S1", "ACADEMY", "old market"),
  ("S1", "", "Old Market"),
  ("Rail", "", "Guildhall"),
  ("Rail", "", "Far Away"),
  ("Rail", "", ""),
]

fn cells_of(row: DrawnRow) -> Cells {
  (line, toward, stop) = places[Int(row.place) % places.size]
  minute = at(times[Int(row.time) % times.size])
  Cells { card: if row.is_a { "a" } else { "b" }, minute, line, toward, stop }
}

fn Cells.is_towns(self) -> Bool { @line.to_int() is not none }

// A slow, plain model of one card's boardings on any line, from the rules in README.md.
fn model_boardings(rows: [Cells], card: Str) -> List<Cells> {
  var boardings = List<Cells>()
  for row in rows.filter(it => it.card == card) {
    boardings.push_unique(Cells {
      ..row,
      toward: row.toward.lower_ascii(),
      stop: row.stop.lower_ascii(),
    })
  }

  boardings.sorted_by(it => it.minute)
}

fn model_place(boardings: [Cells], tap: Tap) -> Int {
  boardings.find_where(
    it => it.minute == tap.minute and it.is_towns() and it.stop == tap.stop().label.lower_ascii()
  ) else panic("a ride is one of its card's boardings")
}

fn model_exit(boardings: [Cells], tap: Tap) -> Text {
  if boardings.size == 1 { return "only_tap" }
  next = boardings.get(model_place(boardings, tap) + 1)
  name = (next else boardings[0]).stop
  target = Stop.all.first_where(it => it.label.lower_ascii() == name) else return "other_line"
  var best = tap.stop()
  for position in tap.position + 1..tap.route.calls().size {
    stop = tap.route.stop_at(position)
    spare_minutes = (next?.minute else 10_000) - tap.arrival_at(position)
    if meters_between(stop, target) <= min(400, 150 * spare_minutes)
        and meters_between(stop, target) < meters_between(best, target) {
      best = stop
    }
  }

  if best == tap.stop() { "no stop passes" } else { best.label }
}

fn expect_as_modeled(rows: [Cells]) {
  if not rows.any(row => row.is_towns()) { return }
  lines = rows.map(it => "{it.card},{clock_time(it.minute)},{it.line},{it.toward},{it.stop}\n")
  rides = Day(read_taps(header + lines.join("")).taps, 400).rides
  expect rides.size == rows.count(row => row.is_towns())
  for ride in rides {
    found: Text = match ride.exit {
      :inferred(exit) => ride.tap.route.stop_at(exit).label
      :unknown(:no_closer | :too_far | :too_soon) => "no stop passes"
      :unknown(doubt) => doubt.name
    }

    expect found == model_exit(model_boardings(rows, ride.tap.card), ride.tap)
  }

  for journey in link(rides) {
    boardings = model_boardings(rows, journey.rides[0].tap.card)
    legs = journey.rides.map(ride => model_place(boardings, ride.tap))
    expect legs == List.filled_by(legs.size, i => legs[0] + i)
  }
}

test "a file's exits and transfers follow its cards' boardings on every line" (
  rows: List<DrawnRow>,
) {
  expect_as_modeled(rows.map(cells_of))
}

test "so they do for any three rows in one minute, between a ride out and a ride on" {
  for code in 0..places.size.pow(3) {
    between = List.filled_by(3, i => DrawnRow {
      is_a: true,
      time: 2,
      place: u8(code / places.size.pow(i) % places.size),
    })

    around = [
      DrawnRow { is_a: true, time: 3, place: 1 },
      DrawnRow { is_a: true, time: 0, place: 0 },
    ]
    expect_as_modeled((between + around).map(cells_of))
  }
}
