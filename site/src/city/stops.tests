test "distances are in meters, as the crow flies" {
  expect meters_between(:central, :museum) == 390
  expect meters_between(:eastbank, :arcade) == 362  // That's 361.2, rounded up.
  expect are_within(390, :central, :museum) and not are_within(389, :central, :museum)
}

test "a distance that's shown agrees with the one that's compared" (from: Stop, to: Stop) {
  meters = meters_between(from, to)
  expect are_within(meters, from, to) and are_within(meters, to, from)
  expect meters == 0 or not are_within(meters - 1, from, to)
}

test "no two stops share a name or a place" {
  expect Set.of(Stop.all.map(stop => stop.label.lower_ascii())).size == Stop.all.size
  expect Set.of(Stop.all.map(stop => (stop.x, stop.y))).size == Stop.all.size
}
