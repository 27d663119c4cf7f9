import test_tabs { css }
import ../city/lines { Line }
import ../page_helpers { exits_of, ledger_of, open_rows }
import ./exits { Clue, Exit, guess_exit }
import ./helpers { day_of, tap }
import ./taps { Tap }

fn journeys_of(taps: [Tap]) -> List<Journey> { link(day_of(taps, 400).rides) }

fn ends_of(taps: [Tap]) -> List<(Stop, Stop?)> {
  journeys_of(taps).map(it => (it.origin(), it.destination()))
}

// The first bus reaches Old Market at 07:11, and the second takes 18 minutes.
fn commute(changes_at: Str) -> List<Tap> {
  [
    tap("a", "07:00", Line.market.outbound(), :highfield),
    tap("a", changes_at, Line.crosstown.outbound(), :old_market),
    tap("a", "17:00", Line.crosstown.inbound(), :hospital),
  ]
}

test "a change of bus within half an hour is one journey" {
  expect ends_of(commute("07:41")) == [(:highfield, :hospital), (:hospital, none)]
  expect journeys_of(commute("07:41")).map(it => it.minutes()) == [59, none]
  expect ends_of(commute("07:42"))
    == [(:highfield, :old_market), (:old_market, :hospital), (:hospital, none)]
}

test "a change in the very minute that the first bus arrives is one journey" {
  expect ends_of(commute("07:11")) == [(:highfield, :hospital), (:hospital, none)]
  expect ends_of(commute(each("07:08", "07:09", "07:10")))[..2]
    == [(:highfield, none), (:old_market, :hospital)]
}

test "a journey can change buses twice, and go on to an unknown exit" {
  journeys = journeys_of([
    tap("a", "07:00", Line.market.outbound(), :highfield),
    tap("a", "07:20", Line.crosstown.outbound(), :old_market),
    tap("a", "07:55", Line.ferry.outbound(), :central),
  ])
  expect journeys.map(it => (it.origin(), it.rides.size, it.destination()))
    == [(:highfield, 3, none)]
}

test "one card's ride is never carried on by another card's" {
  // a's last ride gets home to Central at 17:11, where b boards another line.
  expect ends_of([
    tap("a", "08:00", Line.ferry.inbound(), :central),
    tap("a", "17:00", Line.ferry.outbound(), :pinecrest),
    tap("b", "17:15", Line.crosstown.outbound(), :central),
  ]) == [(:central, :pinecrest), (:pinecrest, :central), (:central, none)]
}

test "boarding the same line again starts a new journey" {
  expect ends_of([
    tap("a", "09:00", Line.ferry.outbound(), :pinecrest),
    tap("a", "09:20", Line.ferry.outbound(), :museum),
  ]) == [(:pinecrest, :museum), (:museum, none)]
}

test "an errand that comes home on another line is two journeys" {
  expect ends_of([
    tap("a", "09:00", Line.crosstown.outbound(), :eastbank),
    tap("a", "09:20", Line.northern.inbound(), :st_annes),
    tap("a", "09:30", Line.eastside.outbound(), :vicarage),
  ]) == [(:eastbank, :vicarage), (:vicarage, :arcade)]
}

test "a ride is the way home if it ends 390 m from the start, but not at 418 m" {
  expect ends_of([
    tap("a", "09:00", Line.campus.inbound(), :mill_bridge),
    tap("a", "09:10", Line.ferry.inbound(), :central),
    tap("a", "15:00", Line.ferry.inbound(), :museum),
  ])[..2] == [(:mill_bridge, :central), (:central, :museum)]
  expect ends_of([
    tap("a", "09:00", Line.campus.inbound(), :mill_bridge),
    tap("a", "09:10", Line.crosstown.outbound(), :central),
    tap("a", "15:00", Line.crosstown.outbound(), :iron_bridge),
  ])[0] == (:mill_bridge, :iron_bridge)
}

test "no transfer spans a boarding on another line" with test_tabs {
  rows: List<Text> = [
    "a,07:00,3,Dunes,Highfield\n",
    "a,07:15,S1,,Old Market\n",
    "a,07:35,1,Larkhill,Old Market\n",
  ]
  tab = open_rows(rows)
  expect ledger_of(tab) == ["2", "1", "1"] and exits_of(tab) == ["Old Market 07:11", "no_closer"]
  expect tab.texts(css(".destinations li")) == ["Old Market 1", "Unknown 1"]
  expect tab.texts(css(".transfers li")) == []

  without = open_rows([rows[0], rows[2]])
  expect without.texts(css(".destinations li")) == ["Unknown 1"]
  expect without.texts(css(".transfers li")) == ["3 → 1 Old Market 1"]
}

test "a journey is selected whole, by any of its taps" {
  journeys = journeys_of(commute("07:20"))
  expect selected(journeys, Selection { stop: :old_market }).map(it => it.origin()) == [:highfield]
  expect selected(journeys, Selection { line: :crosstown }).size == 2
  expect selected(journeys, Selection { stop: :highfield, line: :crosstown }).is_empty()
}

// These can be chained into transfers. Three are in one minute, and the last two make a way home
// for a rider who began at Central, but not for one who came from Pinecrest.
const choices = [
  tap("", "08:00", Line.ferry.outbound(), :pinecrest),
  tap("", "08:15", Line.campus.inbound(), :central),
  tap("", "08:15", Line.crosstown.outbound(), :central),
  tap("", "08:15", Line.campus.inbound(), :mill_bridge),
  tap("", "08:25", Line.docks.outbound(), :theater),
  tap("", "08:35", Line.ferry.inbound(), :courthouse),
  tap("", "17:00", Line.ferry.inbound(), :central),
]

type Leg { tap: Tap, exit: Exit }

// A slow, plain model of one card's journeys, from README.md's words.
fn model_journeys(rows: [Tap]) -> List<List<Leg>> {
  var boardings = List<Tap>()
  for row in rows { boardings.push_unique(row) }
  boardings.sort_by(it => it.minute)

  var ended = List<List<Leg>>(), underway = List<List<Leg>>()
  for i, boarding in boardings {
    clue: Clue = match boardings.get(i + 1) {
      some(next) => :next_boarding(:on_town_line(next))
      none => if i == 0 { :nothing } else { :first_boarding(:on_town_line(boardings[0])) }
    }

    leg = Leg { tap: boarding, exit: guess_exit(boarding, clue, 400) }
    var riders = List.filled(rows.count(row => row == boarding), [leg].list())
    for rider, so_far in underway {
      if rider < riders.size and model_goes_on(so_far, leg) {
        riders[rider] = so_far + [leg]
      } else {
        ended.push(so_far)
      }
    }

    underway = riders
  }

  ended + underway
}

fn model_goes_on(so_far: [Leg], next: Leg) -> Bool {
  last = so_far[so_far.size - 1]
  :inferred(exit) = last.exit else return false
  if next.exit is :inferred(end)
      and are_within(400, so_far[0].tap.stop(), next.tap.route.stop_at(end)) {
    return false
  }

  next.tap.route.line != last.tap.route.line
    and 0 <= next.tap.minute - last.tap.arrival_at(exit) <= 30
}

fn expect_as_modeled(taps: [Tap]) {
  found = journeys_of(taps).map(it => it.rides.map(ride => Leg { tap: ride.tap, exit: ride.exit }))
  expected = taps.group_by(it => it.card).values().flat_map(rows => model_journeys(rows))
  expect found.size == expected.size
  for legs in expected {
    expect found.count(it => it == legs) == expected.count(it => it == legs)
  }
}

test "shared cards make the model's journeys, in any order of rows" (rows: List<(Bool, u8)>) {
  expect_as_modeled(rows.map(((is_a, choice)) => Tap {
    ..choices[Int(choice) % choices.size],
    card: if is_a { "a" } else { "b" },
  }))
}

test "a card makes the model's journeys, with up to two riders on each of its boardings" {
  for code in 0..3.pow(choices.size) {
    expect_as_modeled(
      List.filled_by(choices.size, i => List.filled(code / 3.pow(i) % 3, choices[i])).flatten()
    )
  }
}
