import ./helpers { tap }

test "a tap has to match every part of a selection" {
  boarding = tap("a", "08:59", Line.ferry.inbound(), :central)
  expect Selection {}.includes(boarding)
  expect Selection { stop: :central, line: :ferry, hour: 8 }.includes(boarding)
  expect not Selection { stop: :museum, line: :ferry, hour: 8 }.includes(boarding)
  expect not Selection { stop: :central, line: :campus, hour: 8 }.includes(boarding)
  expect not Selection { stop: :central, line: :ferry, hour: 9 }.includes(boarding)
}

test "picking something twice lets go of it" (stop: Stop, line: Line) {
  var selection = Selection {}
  for _ in 0..2 { selection.toggle_stop(stop) }
  for _ in 0..2 { selection.toggle_line(line) }
  for _ in 0..2 { selection.toggle_hour(8) }
  expect selection.is_everything()
}

test "a stop and a line are kept together only if the line calls there" {
  var selection = Selection { stop: :central, hour: 8 }
  selection.toggle_line(:ferry)
  expect selection == Selection { stop: :central, line: :ferry, hour: 8 }
  selection.toggle_line(:docks)
  expect selection == Selection { line: :docks, hour: 8 }
  selection.toggle_stop(:central)
  expect selection == Selection { stop: :central, hour: 8 }
  selection.toggle_line(:ferry)
  selection.toggle_stop(:museum)
  expect selection == Selection { stop: :museum, line: :ferry, hour: 8 }
}
