// Counts a file's taps on services that aren't among the town's lines, such as the train.

const most_named = 3

pub data OtherLine { key name: Text, taps: Int }

// `more_lines` counts the lines that aren't among the commonest.
pub data LeftOut { taps: Int, commonest: List<OtherLine>, more_lines: Int }

// `names` has the line of each such tap, in the file's order.
pub fn count_left_out(names: [Text]) -> LeftOut {
  var counts = Map<Text, Int>()
  for name in names { counts.get_or_insert(name, 0) += 1 }

  // A Map keeps its order and the sort is stable, so a tie goes to the line that's first.
  var lines = counts.map((name, taps) => OtherLine { name, taps })
  lines.sort_by(line => -line.taps)
  named = min(most_named, lines.size)
  LeftOut { taps: names.size, commonest: lines[..named], more_lines: lines.size - named }
}
