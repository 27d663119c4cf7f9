import ../helpers { DrawnTap, clerk, day_of, header, taps_from, taps_in, visitor }

test "rides are written with their exits, or why they have none" {
  expect write_rides(day_of(clerk("a") + visitor("b"), 400).rides).lines() == [
    "card,time,line,toward,stop,exit_stop,exit_time,why_unknown",
    "a,08:00,2,Lighthouse,Pinecrest,Central,08:11,",
    "a,17:10,2,Pinecrest,Central,Pinecrest,17:21,",
    "b,08:00,2,Lighthouse,Pinecrest,,,only_tap",
  ]
}

test "written rides read back as the same taps" (drawn: List<DrawnTap>) {
  taps = taps_from(drawn) + visitor(each("007", "1E5", "=1+1", "'a", "a,b"))
  rides = day_of(taps, 400).rides
  expect taps_in(write_rides(rides)) == rides.map(ride => ride.tap)
}

test "any card that a file can name survives a download" (name: Text) {
  escaped = name.replace("\"", "\"\"")
  taps = taps_in(header + "\"{escaped}\",08:00,2,Lighthouse,Central") catch e {
    if name.has('\n') or name.has('\r') {
      expect e.reason == "Row 2: a cell has a line break in it. A quote may be unclosed."
    } else {
      expect name.is_blank() and e.reason == "Row 2: the card is blank."
    }

    return
  }

  expect taps_in(write_rides(day_of(taps, 400).rides)) == taps
}

test "a card's name loses the spaces behind a spreadsheet's mark, as it does any others" {
  taps = taps_in(header + "' 0a,08:00,2,Lighthouse,Central")
  expect taps[0].card == "0a" and taps_in(write_rides(day_of(taps, 400).rides)) == taps
}

test "a name of marks, spaces, signs and numbers, in any order, survives a download" {
  pieces = ["", "'", " ", "\u{a0}", "\t", "=", "-", ";", "0a", "007"]
  for a in pieces {
    for b in pieces {
      for c in pieces {
        taps = taps_in(header + "\"{a}{b}{c}1E5\",08:00,2,Lighthouse,Central")
        expect taps_in(write_rides(day_of(taps, 400).rides)) == taps
      }
    }
  }
}
