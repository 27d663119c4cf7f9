import ./helpers { clerk, day_of, nurse, tap, visitor }
import ./journeys { link }
import ./taps { Tap }

fn ranking_of(taps: [Tap]) -> List<Gap> { ranking(link(day_of(taps, 400).rides)) }

test "a service is direct if one line passes within a short walk of both ends" {
  expect has_direct_service(Ends { first: :westgate, second: :hospital })
  expect has_direct_service(Ends { first: :cedar_heights, second: :hospital })  // By St Anne's.
  expect not has_direct_service(Ends { first: :highfield, second: :hospital })
}

test "a stop 390 m from a line is served by it, and one 418 m away isn't" {
  expect has_direct_service(Ends { first: :library, second: :westgate })  // By Old Market.

  // Mill Bridge.
  expect not has_direct_service(Ends { first: :iron_bridge, second: :science_park })
}

test "any two stops are direct just when one line calls near both" {
  for first in Stop.all {
    for second in Stop.all {
      lines_near = [first, second].map(
        end => Line.all.filter(
          line => Stop.all.any(stop => line.serves(stop) and are_within(400, stop, end))
        )
      )
      expect has_direct_service(Ends { first, second })
        == lines_near[0].any(line => lines_near[1].has(line))
    }
  }
}

test "a service is direct both ways or neither" (first: Stop, second: Stop) {
  expect has_direct_service(Ends { first, second })
    == has_direct_service(Ends { first: second, second: first })
}

test "journeys there and back count together, and the busiest come first" {
  student = [
    tap("a", "09:00", Line.ferry.outbound(), :pinecrest),
    tap("a", "09:20", Line.campus.outbound(), :central),
    tap("a", "15:00", Line.campus.inbound(), :university),
  ]
  gaps = ranking_of(student + nurse("b") + nurse("c") + clerk("d") + visitor("e"))
  expect gaps.map(gap => (gap.ends.first, gap.ends.second, gap.journeys.size))
    == [(:highfield, :hospital, 4), (:pinecrest, :university, 1)]

  // The morning takes 37 minutes and the evening 35.
  expect gaps[0].typical_minutes() == 37
  expect gaps[0].usual_lines() == [:market, :crosstown]
}

test "the usual way reads from the first end, even for those who set out from the second" {
  homeward = link(day_of(nurse("a"), 400).rides)[1..]
  expect ranking(homeward)[0].usual_lines() == [:market, :crosstown]
}

// Highfield to the Hospital the long way round, on four lines, with no journey back.
fn by_the_north(card: Str) -> List<Tap> {
  [
    tap(card, "07:00", Line.market.outbound(), :highfield),
    tap(card, "07:15", Line.northern.outbound(), :elm_cross),
    tap(card, "07:50", Line.eastside.outbound(), :vicarage),
    tap(card, "08:15", Line.crosstown.outbound(), :eastbank),
    tap(card, "17:00", Line.crosstown.outbound(), :hospital),
  ]
}

test "the usual way is the commonest, whether or not it's the first one seen" {
  rare = by_the_north(each("a", "z"))
  expect ranking_of(rare)[0].usual_lines() == [:market, :northern, :eastside, :crosstown]

  gap = ranking_of(rare + nurse("n"))[0]
  expect gap.journeys.size == 3 and gap.usual_lines() == [:market, :crosstown]
  expect gap.typical_minutes() == 37  // They take 35, 37 and 81 minutes.
}

test "a change of bus that wasn't needed is no gap" {
  taps = [
    tap("a", "09:00", Line.market.outbound(), :library),
    tap("a", "09:05", Line.crosstown.outbound(), :old_market),
    tap("a", "15:00", Line.crosstown.inbound(), :central),
  ]
  expect link(day_of(taps, 400).rides)[0].rides.size == 2
  expect ranking_of(taps).is_empty()  // Line 1 calls 390 m from the Library.
}

expect ranking([]).is_empty()
