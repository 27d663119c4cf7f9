// Ranks the journeys that no single bus can make.
import ../city/lines { Line }
import ../city/stops { Stop, are_within }
import ./journeys { Journey, neighborhood_meters }

// A new line would run both ways, so the journeys there and back count toward one pair of ends.
pub data Ends { first: Stop, second: Stop }

pub fn ends_of(journey: Journey) -> Ends? {
  claim (result is none) == (journey.destination() is none)
  claim if result is some(ends) and journey.destination() is some(to) {
    Int(ends.first) <= Int(ends.second)
      and ((ends.first, ends.second) == (journey.origin(), to)
        or (ends.first, ends.second) == (to, journey.origin()))
  }

  (from, to) = (journey.origin(), try journey.destination())
  if Int(from) <= Int(to) {
    Ends { first: from, second: to }
  } else {
    Ends { first: to, second: from }
  }
}

// The limit is README.md's, written out so that a slip in the constant can't change this rule too.
spec fn passes_near(line: Line, stop: Stop) -> Bool {
  any call in line.outbound().calls() { are_within(400, call.stop, stop) }
}

pub fn has_direct_service(ends: Ends) -> Bool {
  claim result == any line: Line {
    passes_near(line, ends.first) and passes_near(line, ends.second)
  }

  Line.all.any(line => {
    calls = line.outbound().calls()
    calls.any(call => are_within(neighborhood_meters, call.stop, ends.first))
      and calls.any(call => are_within(neighborhood_meters, call.stop, ends.second))
  })
}

// A planner is never told that a bus is missing for a journey that somebody made on one bus.
pub proof fn one_ride_is_direct(journey: Journey) {
  require journey.rides.size == 1
  claim if ends_of(journey) is some(ends) { has_direct_service(ends) }

  ride = journey.rides[0]
  if ride.exit is :inferred(off) {
    (route, on) = (ride.tap.route, ride.tap.position)
    out = route.line.outbound()
    last = route.calls().size - 1
    prove out.calls().size == last + 1
    prove out.calls()[if route.is_outbound { on } else { last - on }].stop == route.calls()[on].stop
    prove out.calls()[if route.is_outbound { off } else { last - off }].stop
      == route.calls()[off].stop
    prove passes_near(route.line, route.stop_at(on))
    prove passes_near(route.line, route.stop_at(off))
  }
}

pub data Gap { ends: Ends, journeys: List<Journey> }

pub fn ranking(journeys: [Journey]) -> List<Gap> {
  // Nothing that's ranked has a direct bus, and each gap has all the journeys between its ends.
  claim every gap in result { not has_direct_service(gap.ends) }
  claim every gap in result {
    gap.journeys == journeys.filter(it => ends_of(it) == gap.ends)
  }

  // Each pair of ends is ranked once, and only if somebody travels between them.
  claim every gap in result {
    gap.journeys.size > 0 and result.count(other => other.ends == gap.ends) == 1
  }

  // No journey that lacks a direct bus is left out, and the busiest come first.
  claim every journey in journeys {
    if ends_of(journey) is some(ends) and not has_direct_service(ends) {
      any gap in result { gap.ends == ends }
    }
  }

  claim every i in 1..result.size { result[i - 1].journeys.size >= result[i].journeys.size }

  groups = journeys.group_by(ends_of)
  gaps = unserved(groups)

  // Stating this before the sort keeps the search for the proof short.
  prove every gap in gaps {
    gap.journeys == journeys.filter(it => ends_of(it) == gap.ends)
  }

  gaps.sorted_by(gap => -gap.journeys.size)
}

// The journeys whose destination is unknown are grouped under none.
fn unserved(groups: Map<Ends?, List<Journey>>) -> List<Gap> {
  claim every gap in result {
    not has_direct_service(gap.ends) and groups.get(gap.ends) == gap.journeys
  }

  claim every ends: Ends {
    result.count(gap => gap.ends == ends) == Int(groups.has(ends) and not has_direct_service(ends))
  }

  var gaps = List<Gap>()
  for known_ends, group in groups {
    invariant every ends: Ends {
      gaps.count(gap => gap.ends == ends)
        == Int(groups.has(ends) and not _rest.has(ends) and not has_direct_service(ends))
    }

    ends = known_ends else continue
    if not has_direct_service(ends) { gaps.push(Gap { ends, journeys: group }) }
  }

  gaps
}

// The median, or the longer of the middle two.
pub fn Gap.typical_minutes(self) -> Int {
  spec times = @journeys.filter_map(journey => journey.minutes())
  claim times.count(it => it < result) <= times.size / 2 < times.count(it => it <= result)

  median(@journeys.filter_map(journey => journey.minutes()))
}

fn median(values: [Int]) -> Int {
  claim values.count(it => it < result) <= values.size / 2 < values.count(it => it <= result)

  ordered = values.sorted()
  ordered[ordered.size / 2]
}

// Whether a journey takes these lines, reading from the gap's first end.
spec fn Gap.is_way_of(self, journey: Journey, way: [Line]) -> Bool {
  taken = journey.rides.map(ride => ride.tap.route.line)
  way == if journey.origin() == @ends.first { taken } else { taken.reversed() }
}

// The lines that most of the journeys take, in order from the first end to the second.
pub fn Gap.usual_lines(self) -> List<Line> {
  // Somebody takes this way, and no other way is taken more often.
  claim any journey in @journeys { @is_way_of(journey, result) }
  claim every way: List<Line> {
    @journeys.count(it => @is_way_of(it, way)) <= @journeys.count(it => @is_way_of(it, result))
  }

  ways = @journeys.group_by(journey => {
    taken = journey.rides.map(ride => ride.tap.route.line)
    if journey.origin() == @ends.first { taken } else { taken.reversed() }
  })

  // Stating this keeps the search for the proof short.
  prove every way, group in ways { group.size == @journeys.count(it => @is_way_of(it, way)) }
  ways.keys().max_by(way => ways[way].size) else panic("a gap has at least one journey")
}
