fn named_in(left_out: LeftOut) -> List<Text> {
  left_out.commonest.map(line => "{line.name} {line.taps}")
}

test "the three commonest lines are named, and a tie goes to the one that's first" {
  left_out = count_left_out(["Rail", "S1", "Rail", "9", "Ferry", "Ferry", "8", "9", "Ferry"])
  expect named_in(left_out) == ["Ferry 3", "Rail 2", "9 2"]
  expect left_out.taps == 9 and left_out.more_lines == 2
}

test "it's a line's first row that breaks a tie, and not its last or its name" {
  expect named_in(count_left_out(["b", "c", "a", "d", "d", "a", "c", "b"])) == ["b 2", "c 2", "a 2"]
}

expect count_left_out([]) == LeftOut { taps: 0, commonest: [], more_lines: 0 }

test "the count agrees with a slow model" (picks: List<u8>) {
  names = picks.map(pick => "line {pick % 6}")

  // The model takes out the commonest line that remains, three times over.
  var remaining = copy names, named = List<Text>()
  while named.size < 3 and not remaining.is_empty() {
    counts = remaining.map(name => remaining.count(it => it == name))
    most = counts.max() else panic("one remains")
    best = remaining[counts.find(most) else panic("it's among them")]
    named.push("{best} {most}")
    remaining.retain(name => name != best)
  }

  left_out = count_left_out(names)
  expect named_in(left_out) == named
  expect left_out.taps == picks.size and left_out.more_lines == Set.of(remaining).size
}
