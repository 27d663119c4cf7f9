test "a timetable adds up the minutes between stops" {
  route = Line.eastside.outbound()
  expect route.calls().map(call => call.minutes) == [0, 2, 5, 9, 12, 14]
  expect route.minutes_between(1, 3) == 7
  expect route.terminus() == :east_pier and Line.eastside.inbound().terminus() == :university
}

test "every route calls at each of its stops once, and takes time between them" {
  for index, route in routes {
    calls = route.calls()
    expect route.index() == index
    expect Set.of(calls.map(call => call.stop)).size == calls.size
    for position in 1..calls.size { expect route.minutes_between(position - 1, position) > 0 }
  }
}

test "a line comes back the way that it went" (line: Line) {
  outbound = line.outbound().calls().map(call => call.stop)
  expect line.inbound().calls().map(call => call.stop) == outbound.reversed()
}

test "every stop has a line" {
  expect Stop.all.all(stop => not lines_at(stop).is_empty())
  expect lines_at(:central) == [:crosstown, :ferry, :campus]
}
