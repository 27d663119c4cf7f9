import ../../city/lines { Line }
import ../helpers { day_of, one_way, tap }
import ../likely { likely_runs }
import ../taps { Tap }

fn rows_for(taps: [Tap]) -> List<Text> {
  write_loads(likely_runs(day_of(taps, 400).rides)).lines().map(row => "{row}")
}

test "buses go by line, then direction with the left first, and then departure in the day" {
  // The cards are in another order. The first bus leaves before 04:00, and the third after
  // midnight.
  rows = rows_for([
    tap("a", "06:00", Line.eastside.inbound(), :east_pier),
    tap("b", "00:20", Line.eastside.outbound(), :university),
    tap("c", "09:00", Line.eastside.outbound(), :university),
    tap("d", "12:00", Line.docks.inbound(), :container_port),
    tap("e", "04:00", Line.eastside.outbound(), :marina),
  ])
  expect rows[1..]
      .map(row => row.split(',').list()[..3].join(" "))
      .chunks_by(bus => bus[..])
      .map(it => (it[0], it.size))
    == [
      ("6 Weavers 12:00", 8),
      ("7 East Pier 03:40", 6),
      ("7 East Pier 09:00", 6),
      ("7 East Pier 00:20", 6),
      ("7 University 06:00", 6),
    ]
}

test "a bus whose only taps are at its last stop is left out" {
  expect rows_for(one_way(2, "07:23", :dunes))
    == ["line,toward,departure,stop,time,on,likely_off,at_least,likely"]
}

test "a large load is written as a plain number" {
  expect rows_for(one_way(1200, "07:00", :highfield))[1..3] == [
    "3,Dunes,07:00,Highfield,07:00,1200,0,1200,1200",
    "3,Dunes,07:00,Quarry Road,07:03,0,1200,0,0",
  ]
}
