// Counts a file's taps on services that aren't among the town's lines, such as the train.

const most_named = 3

pub data OtherLine { key name: Text, taps: Int }

// `more_lines` counts the lines that aren't among the commonest.
pub data LeftOut { taps: Int, commonest: List<OtherLine>, more_lines: Int }

// How many different names there are.
spec fn different(names: [Text]) -> Int {
  last = names.last() else return 0
  earlier = names[..names.size - 1]
  different(earlier) + Int(not earlier.has(last))
}

// `names` has the line of each such tap, in the file's order.
pub fn count_left_out(names: [Text]) -> LeftOut {
  claim result.taps == names.size

  // Each line that's named is in the file, is named once, and has its own count.
  claim every it in result.commonest { it.taps > 0 and it.taps == names.count_of(it.name) }
  claim result.commonest.all_distinct(it => it.name)

  // The commonest comes first, and no line that goes unnamed is commoner than one that's named.
  claim every i in 1..result.commonest.size {
    result.commonest[i - 1].taps >= result.commonest[i].taps
  }

  claim every name in names {
    (any it in result.commonest { it.name == name })
      or (result.more_lines > 0
        and every it in result.commonest { names.count_of(name) <= it.taps })
  }

  // Three lines are named if there are that many, and the rest are counted.
  claim result.commonest.size == min(3, different(names))
  claim result.commonest.size + result.more_lines == different(names)

  var counts = Map<Text, Int>()
  for at, name in names {
    invariant counts.size == different(names[..at])
    invariant every _, count in counts { count > 0 }
    invariant every it: Text { (counts.get(it) else 0) == names[..at].count_of(it) }

    counts.get_or_insert(name, 0) += 1
  }

  // A Map keeps its order and the sort is stable, so a tie goes to the line that's first.
  var lines = counts.map((name, taps) => OtherLine { name, taps })
  lines.sort_by(line => -line.taps)
  named = min(most_named, lines.size)
  LeftOut { taps: names.size, commonest: lines[..named], more_lines: lines.size - named }
}
