import ../city/stops { Stop, meters_between }
import ./day { Day }
import ./helpers { at, header }
import ./journeys { link }
import ./tap_file { read_taps }
import ./taps { Tap, clock_time }

fn named_in(left_out: LeftOut) -> List<Text> {
  left_out.commonest.map(line => "{line.name} {line.taps}")
}

test "the three commonest lines are named, and a tie goes to the one that's first" {
  left_out = count_left_out(["Rail", "S1", "Rail", "9", "Ferry", "Ferry", "8", "9", "Ferry"])
  expect named_in(left_out) == ["Ferry 3", "Rail 2", "9 2"]
  expect left_out.taps == 9 and left_out.more_lines == 2
}

test "it's a line's first row that breaks a tie, and not its last or its name" {
  expect named_in(count_left_out(["b", "c", "a", "d", "d", "a", "c", "b"])) == ["b 2", "c 2", "a 2"]
}

expect count_left_out([]) == LeftOut { taps: 0, commonest: [], more_lines: 0 }

test "the count agrees with a slow model" (picks: List<u8>) {
  names = picks.map(pick => "line {pick % 6}")

  // The model takes out the commonest line that remains, three times over.
  var remaining = copy names, named = List<Text>()
  while named.size < 3 and not remaining.is_empty() {
    counts = remaining.map(name => remaining.count(it => it == name))
    most = counts.max() else panic("one remains")
    best = remaining[counts.find(most) else panic("it's among them")]
    named.push("{best} {most}")
    remaining.retain(name => name != best)
  }

  left_out = count_left_out(names)
  expect named_in(left_out) == named
  expect left_out.taps == picks.size and left_out.more_lines == Set.of(remaining).size
}

// A row of a file. There are few of each cell, so that rows share minutes and are often equal.
data Drawn { is_a: Bool, time: u8, place: u8 }
data Cells { card: Text, minute: Int, line: Text, toward: Text, stop: Text }

const times: List<Text> = ["07:00", "07:08", "07:15", "07:35", "00:30"]

const places: List<(Text, Text, Text)> = [
  ("3", "Dunes", "Highfield"),
  ("1", "Larkhill", "Old Market"),
  ("3", "Highfield", "Dunes"),
  ("S1", "Academy", "Old Market"),
  ("S1", "ACADEMY", "old market"),
  ("S1", "", "Old Market"),
  ("Rail", "", "Guildhall"),
  ("Rail", "", "Far Away"),
  ("Rail", "", ""),
]

fn cells_of(row: Drawn) -> Cells {
  (line, toward, stop) = places[Int(row.place) % places.size]
  minute = at(times[Int(row.time) % times.size])
  Cells { card: if row.is_a { "a" } else { "b" }, minute, line, toward, stop }
}

fn Cells.is_towns(self) -> Bool { @line.to_int() is not none }

// A slow, plain model of one card's boardings on any line, from the rules in README.md.
fn model_boardings(rows: [Cells], card: Str) -> List<Cells> {
  var boardings = List<Cells>()
  for row in rows.filter(it => it.card == card) {
    boardings.push_unique(Cells {
      ..row,
      toward: row.toward.lower_ascii(),
      stop: row.stop.lower_ascii(),
    })
  }

  boardings.sorted_by(it => it.minute)
}

fn model_place(boardings: [Cells], tap: Tap) -> Int {
  boardings.find_where(
    it => it.minute == tap.minute and it.is_towns() and it.stop == tap.stop().label.lower_ascii()
  ) else panic("a ride is one of its card's boardings")
}

fn model_exit(boardings: [Cells], tap: Tap) -> Text {
  if boardings.size == 1 { return "only_tap" }
  next = boardings.get(model_place(boardings, tap) + 1)
  name = (next else boardings[0]).stop
  target = Stop.all.first_where(it => it.label.lower_ascii() == name) else return "other_line"
  var best = tap.stop()
  for position in tap.position + 1..tap.route.calls().size {
    stop = tap.route.stop_at(position)
    spare_minutes = (next?.minute else 10_000) - tap.arrival_at(position)
    if meters_between(stop, target) <= min(400, 150 * spare_minutes)
        and meters_between(stop, target) < meters_between(best, target) {
      best = stop
    }
  }

  if best == tap.stop() { "no stop passes" } else { best.label }
}

fn expect_as_modeled(rows: [Cells]) {
  if not rows.any(row => row.is_towns()) { return }
  lines = rows.map(it => "{it.card},{clock_time(it.minute)},{it.line},{it.toward},{it.stop}\n")
  rides = Day(read_taps(header + lines.join("")).taps, 400).rides
  expect rides.size == rows.count(row => row.is_towns())
  for ride in rides {
    found: Text = match ride.exit {
      :inferred(exit) => ride.tap.route.stop_at(exit).label
      :unknown(:no_closer | :too_far | :too_soon) => "no stop passes"
      :unknown(doubt) => doubt.name
    }

    expect found == model_exit(model_boardings(rows, ride.tap.card), ride.tap)
  }

  for journey in link(rides) {
    boardings = model_boardings(rows, journey.rides[0].tap.card)
    legs = journey.rides.map(ride => model_place(boardings, ride.tap))
    expect legs == List.filled_by(legs.size, i => legs[0] + i)
  }
}

test "a file's exits and transfers follow its cards' boardings on every line" (rows: List<Drawn>) {
  expect_as_modeled(rows.map(cells_of))
}

test "so they do for any three rows in one minute, between a ride out and a ride on" {
  for code in 0..places.size.pow(3) {
    between = List.filled_by(3, i => Drawn {
      is_a: true,
      time: 2,
      place: u8(code / places.size.pow(i) % places.size),
    })

    around = [Drawn { is_a: true, time: 3, place: 1 }, Drawn { is_a: true, time: 0, place: 0 }]
    expect_as_modeled((between + around).map(cells_of))
  }
}
