import ../helpers { day_of, header, refusal, tap, taps_in, town_taps }
import ./tap_file { read_taps }

test "seconds don't decide the order of a card's boardings in one minute" {
  rows = "a,08:00:59,2,Lighthouse,Central\na,08:00:01,3,Dunes,Library\n"
  expect day_of(taps_in(header + rows), 400).rides.map(ride => ride.tap.stop())
    == [:central, :library]
}

test "a line is the town's by its number, and any other name is counted as trimmed text" {
  lines = [
    "3",
    "03",
    "+3",
    " 3\u{a0}",
    "3A",
    "rail",
    "Rail",
    " Rail ",
    "Rail\u{a0}",
    "3.0",
    "Market",
  ]
  file = read_taps(header + lines.map(line => "a,08:00,{line},Dunes,Library\n").join(""))
  expect town_taps(file) == List.filled(4, tap("a", "08:00", Line.market.outbound(), :library))
  expect file.left_out.commonest.map(it => "{it.name} {it.taps}") == ["Rail 3", "3A 1", "rail 1"]
  expect file.left_out.taps == 7 and file.left_out.more_lines == 2
  expect refusal(header + "a,08:00,{each("", "\t", "\u{a0}")},,") == "Row 2: the line is blank."
}
