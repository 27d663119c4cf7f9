// Finds how a made-up rider would get from one stop to another.
import ../city/lines { Route, routes }
import ../city/stops { Stop, are_within, meters_between }

const walking_meters_a_minute = 75
const longest_walk_meters = 400

// People dislike boarding a bus by about this many minutes, on top of the wait for it.
const boarding_penalty = 4

pub type Leg = ride(route: Route, on: Int, off: Int) | walk(minutes: Int)

data Way { legs: List<Leg>, cost: Int }

// This is worked out when the page is built. It's indexed by the first stop, and then the last.
const best_ways: List<List<Way?>> = find_best_ways()

pub fn legs_between(from: Stop, to: Stop) -> [Leg] {
  way = best_ways[Int(from)][Int(to)] else panic("every stop can be reached")
  way.legs
}

pub fn walking_minutes(from: Stop, to: Stop) -> Int {
  meters_between(from, to).ceil_div(walking_meters_a_minute)
}

// This is the Floyd-Warshall algorithm, which tries each stop in turn as a place to change.
fn find_best_ways() -> List<List<Way?>> {
  var ways = Stop.all.map(from => Stop.all.map(to => single_leg(from, to)))
  for via in 0..ways.size {
    for from in 0..ways.size {
      first = copy (ways[from][via] else continue)
      for to in 0..ways.size {
        second = ways[via][to] else continue
        cost = first.cost + second.cost
        if ways[from][to] is some(known) and known.cost <= cost { continue }
        ways[from][to] = Way { legs: first.legs + second.legs, cost }
      }
    }
  }

  ways
}

fn single_leg(from: Stop, to: Stop) -> Way? {
  if from == to { return Way { legs: [], cost: 0 } }
  if are_within(longest_walk_meters, from, to) {
    minutes = walking_minutes(from, to)
    return Way { legs: [:walk(minutes)], cost: 2 * minutes }
  }

  routes
    .filter_map(route => {
      (on, off) = (try route.position_of(from), try route.position_of(to))
      if on > off { return none }
      Way {
        legs: [:ride(route, on, off)],
        cost: boarding_penalty + route.line.headway / 2 + route.minutes_between(on, off),
      }
    })
    .min_by(way => way.cost)
}

test "a rider changes buses where two lines meet" {
  expect legs_between(:highfield, :larkhill)
    == [:ride(lines.Line.market.outbound(), 0, 4), :ride(lines.Line.crosstown.outbound(), 3, 10)]
}

test "there's a way between any two stops" (from: Stop, to: Stop) {
  expect legs_between(from, to).is_empty() == (from == to)
}
