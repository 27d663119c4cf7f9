import ./day { Day }
import ./helpers { clerk, nurse, tap, visitor }
import ./journeys { link }
import ./taps { Tap }

fn ranking_of(taps: [Tap]) -> List<Gap> { ranking(link(Day(taps, 400).rides)) }

test "a service is direct if one line passes within a short walk of both ends" {
  expect has_direct_service(Ends { first: :westgate, second: :hospital })
  expect has_direct_service(Ends { first: :cedar_heights, second: :hospital })  // By St Anne's.
  expect not has_direct_service(Ends { first: :highfield, second: :hospital })
}

test "a service is direct both ways or neither" (first: Stop, second: Stop) {
  expect has_direct_service(Ends { first, second })
    == has_direct_service(Ends { first: second, second: first })
}

test "journeys there and back count together, and the busiest come first" {
  student = [
    tap("a", "09:00", Line.ferry.outbound(), :pinecrest),
    tap("a", "09:20", Line.campus.outbound(), :central),
    tap("a", "15:00", Line.campus.inbound(), :university),
  ]
  gaps = ranking_of(student + nurse("b") + nurse("c") + clerk("d") + visitor("e"))
  expect gaps.map(gap => (gap.ends.first, gap.ends.second, gap.journeys.size))
    == [(:highfield, :hospital, 4), (:pinecrest, :university, 1)]

  // The morning takes 37 minutes and the evening 35.
  expect gaps[0].typical_minutes() == 37
  expect gaps[0].usual_lines() == [:market, :crosstown]
}

test "the usual way reads from the first end, even for those who set out from the second" {
  homeward = link(Day(nurse("a"), 400).rides)[1..]
  expect ranking(homeward)[0].usual_lines() == [:market, :crosstown]
}

test "a change of bus that wasn't needed is no gap" {
  taps = [
    tap("a", "09:00", Line.market.outbound(), :library),
    tap("a", "09:05", Line.crosstown.outbound(), :old_market),
    tap("a", "15:00", Line.crosstown.inbound(), :central),
  ]
  expect link(Day(taps, 400).rides)[0].rides.size == 2
  expect ranking_of(taps).is_empty()  // Line 1 calls 390 m from the Library.
}

expect ranking([]).is_empty()
