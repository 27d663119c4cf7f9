// Ranks the journeys that no single bus can make.
import ../city/lines { Line, Route }
import ../city/stops { Stop, are_within }
import ./journeys { Journey, neighborhood_meters }

// A new line would run both ways, so the journeys there and back count toward one pair of ends.
pub data Ends { first: Stop, second: Stop }

pub fn ends_of(journey: Journey) -> Ends? {
  (from, to) = (journey.origin(), try journey.destination())
  if Int(from) <= Int(to) {
    Ends { first: from, second: to }
  } else {
    Ends { first: to, second: from }
  }
}

// Whether one bus calls a short walk from `from`, and later a short walk from `to`.
spec fn carries(route: Route, from: Stop, to: Stop) -> Bool {
  any on in 0..route.calls().size {
    any off in on + 1..route.calls().size {
      are_within(neighborhood_meters, route.calls()[on].stop, from)
        and are_within(neighborhood_meters, route.calls()[off].stop, to)
    }
  }
}

fn goes_between(route: Route, from: Stop, to: Stop) -> Bool {
  claim result == carries(route, from, to)

  on = route.calls().find_where(call => are_within(neighborhood_meters, call.stop, from))
    else return false
  off = route.calls().find_last_where(call => are_within(neighborhood_meters, call.stop, to))
    else return false
  on < off
}

pub fn has_direct_service(ends: Ends) -> Bool {
  claim result == any route in lines.routes { carries(route, ends.first, ends.second) }

  lines.routes.any(route => goes_between(route, ends.first, ends.second))
}

pub data Gap { ends: Ends, journeys: List<Journey> }

pub fn ranking(journeys: [Journey]) -> List<Gap> {
  // Nothing that's ranked has a direct bus, and each gap has all the journeys between its ends.
  claim every gap in result { not has_direct_service(gap.ends) }
  claim every gap in result {
    gap.journeys == journeys.filter(it => ends_of(it) == gap.ends)
  }

  // Each pair of ends is ranked once, and only if somebody travels between them.
  claim every gap in result {
    gap.journeys.size > 0 and result.count(other => other.ends == gap.ends) == 1
  }

  // No journey that lacks a direct bus is left out, and the busiest come first.
  claim every journey in journeys {
    if ends_of(journey) is some(ends) and not has_direct_service(ends) {
      any gap in result { gap.ends == ends }
    }
  }

  claim every i in 1..result.size { result[i - 1].journeys.size >= result[i].journeys.size }

  groups = journeys.group_by(ends_of)
  prove every known_ends, group in groups {
    group == journeys.filter(it => ends_of(it) == known_ends)
  }

  unserved(groups).sorted_by(gap => -gap.journeys.size)
}

// The journeys whose destination is unknown are grouped under none.
fn unserved(groups: Map<Ends?, List<Journey>>) -> List<Gap> {
  claim every gap in result {
    not has_direct_service(gap.ends) and groups.get(gap.ends) == gap.journeys
  }

  claim every ends: Ends {
    result.count(gap => gap.ends == ends) == Int(groups.has(ends) and not has_direct_service(ends))
  }

  var gaps = List<Gap>()
  for known_ends, group in groups {
    invariant every gap in gaps {
      not has_direct_service(gap.ends) and groups.get(gap.ends) == gap.journeys
    }

    invariant every ends: Ends {
      gaps.count(gap => gap.ends == ends)
        == Int(groups.has(ends) and not _rest.has(ends) and not has_direct_service(ends))
    }

    ends = known_ends else continue
    if not has_direct_service(ends) { gaps.push(Gap { ends, journeys: group }) }
  }

  gaps
}

// The median, or the longer of the middle two.
pub fn Gap.typical_minutes(self) -> Int {
  minutes = @journeys.filter_map(journey => journey.minutes()).sorted()
  minutes[minutes.size / 2]
}

// The lines that most of the journeys take, in order from the first end to the second.
pub fn Gap.usual_lines(self) -> List<Line> {
  ways = @journeys.group_by(journey => {
    taken = journey.rides.map(ride => ride.tap.route.line)
    if journey.origin() == @ends.first { taken } else { taken.reversed() }
  })

  ways.keys().max_by(way => ways[way].size) else panic("a gap has at least one journey")
}
