// Each bus's likely load, which takes its riders with unknown exits to travel like the others. It
// counts riders and names none of them, so no ride gains an exit here.
import ../city/stops { Stop }
import ./buses { Bus, bus_of, is_aboard, load_on }
import ./day { Ride }
import ./fleet { Run }
import ./patterns { Pattern, Patterns, count_past, is_pattern, pattern_rides, rounded_share }

part proofs/likely

spec fn taps_at(bus: Bus, position: Int, rides: [Ride]) -> Int {
  rides.count(ride => bus_of(ride.tap) == bus and ride.tap.position == position)
}

spec fn unknown_at(bus: Bus, position: Int, rides: [Ride]) -> Int {
  rides.count(
    ride => bus_of(ride.tap) == bus and ride.tap.position == position and ride.exit is :unknown(_)
  )
}

// Those who boarded at an earlier stop, and whose exit is unknown.
pub spec fn maybe_on(bus: Bus, position: Int, rides: [Ride]) -> Int {
  rides.count(
    ride => bus_of(ride.tap) == bus and ride.tap.position < position and ride.exit is :unknown(_)
  )
}

// Of the riders with unknown exits from the stop `from`, those who likely ride on past a later one.
spec fn estimate(bus: Bus, from: Int, position: Int, rides: [Ride]) -> Int {
  pattern = pattern_rides(bus, from, rides)
  if pattern.is_empty() { return 0 }
  rounded_share(unknown_at(bus, from, rides), count_past(position, pattern), pattern.size)
}

// The riders on one bus as it leaves a stop.
pub data BusLoad {
  on: Int,               // These tapped at this stop.
  without_pattern: Int,  // These are among `on`, and have neither an exit nor a pattern.
  at_least: Int,
  estimated: List<Int>,  // These are besides `at_least`, and come from each earlier stop in turn.
  likely: Int,
}

spec fn BusLoad.is_of(self, bus: Bus, position: Int, rides: [Ride]) -> Bool {
  has_pattern = not pattern_rides(bus, position, rides).is_empty()
  @on == taps_at(bus, position, rides)
    and @without_pattern == (if has_pattern { 0 } else { unknown_at(bus, position, rides) })
    and @at_least == load_on(bus, position, rides)
    and @likely == @at_least + @estimated.sum()
    and @estimated.size == position
    and every from, riders in @estimated { riders == estimate(bus, from, position, rides) }
}

// A bus that somebody boarded, with its load on leaving each stop but the last.
pub data LikelyRun { bus: Bus, loads: List<BusLoad> } where loads.size == bus.route.calls().size - 1

pub spec fn LikelyRun.is_of(self, rides: [Ride]) -> Bool {
  opaque

  every position, load in @loads { load.is_of(@bus, position, rides) }
}

// Each bus that was boarded has one run.
pub spec fn are_runs_of(runs: [LikelyRun], rides: [Ride]) -> Bool {
  runs.all_distinct(run => run.bus)
    and (every run in runs { run.is_of(rides) })
    and every ride in rides {
      any run in runs { run.bus == bus_of(ride.tap) }
    }
}

pub fn likely_runs(rides: [Ride]) -> List<LikelyRun> {
  claim are_runs_of(result, rides)

  patterns = Patterns(rides)
  by_bus(rides).map((bus, boarded) => run_of(bus, boarded, patterns))
}

fn by_bus(rides: [Ride]) -> Map<Bus, List<Ride>> {
  claim every ride in rides { result.has(bus_of(ride.tap)) }
  claim every bus, boarded in result { are_rides_of(bus, boarded, rides) }

  groups = rides.group_by(ride => bus_of(ride.tap))
  prove every bus, boarded in groups {
    every position in 0..bus.route.calls().size - 1 {
      boarded.count(ride => is_aboard(ride, position)) == load_on(bus, position, rides)
    }
  }

  groups
}

spec fn are_rides_of(bus: Bus, boarded: [Ride], rides: [Ride]) -> Bool {
  every position in 0..bus.route.calls().size - 1 {
    boarded.count(ride => ride.tap.position == position) == taps_at(bus, position, rides)
      and boarded.count(ride => ride.tap.position == position and ride.exit is :unknown(_))
        == unknown_at(bus, position, rides)
      and boarded.count(ride => is_aboard(ride, position)) == load_on(bus, position, rides)
  }
}

fn run_of(bus: Bus, boarded: [Ride], patterns: Patterns) -> LikelyRun {
  claim result.bus == bus
  claim every rides: List<Ride> {
    if patterns.are_of(rides) and are_rides_of(bus, boarded, rides) { result.is_of(rides) }
  }

  parties = List.filled_by(bus.route.calls().size - 1, from => Party {
    riders: boarded.count(ride => ride.tap.position == from and ride.exit is :unknown(_)),
    pattern: patterns.at(bus, from),
  })

  prove every rides: List<Ride> {
    if patterns.are_of(rides) and are_rides_of(bus, boarded, rides) {
      are_parties_of(bus, parties, rides)
    }
  }

  LikelyRun { bus, loads: List.filled_by(parties.size, at => load_at(at, boarded, parties)) }
}

fn load_at(position: Int, boarded: [Ride], parties: [Party]) -> BusLoad {
  require 0 <= position < parties.size
  claim every bus: Bus {
    every rides: List<Ride> {
      if are_parties_of(bus, parties, rides) and are_rides_of(bus, boarded, rides) {
        result.is_of(bus, position, rides)
      }
    }
  }

  at_least = boarded.count(ride => is_aboard(ride, position))
  estimated = List.filled_by(position, from => parties[from].riding_past(position))
  BusLoad {
    on: boarded.count(ride => ride.tap.position == position),
    without_pattern: if parties[position].pattern is none { parties[position].riders } else { 0 },
    at_least,
    estimated,
    likely: at_least + estimated.sum(),
  }
}

// The riders with unknown exits who boarded one bus at one stop.
data Party { riders: Int, pattern: Pattern? }

spec fn are_parties_of(bus: Bus, parties: [Party], rides: [Ride]) -> Bool {
  parties.size == bus.route.calls().size - 1 and every from, party in parties {
    party.riders == unknown_at(bus, from, rides)
      and is_pattern(party.pattern, bus.route, pattern_rides(bus, from, rides))
  }
}

// With no pattern, they ride one stop, so none of them goes past a later one.
fn Party.riding_past(self, later: Int) -> Int {
  if @pattern is some(it) { it.riding_past(later, @riders) } else { 0 }
}

// The run that's played back, with its likely riders aboard.
pub fn LikelyRun.to_play(self) -> Run {
  claim result.bus == @bus and result.aboard.size == @loads.size
  claim every position, load in @loads { result.aboard[position] == load.likely }

  Run { bus: @bus, aboard: @loads.map(load => load.likely) }
}

// What happens at one stop of a run. Both loads are those on leaving it.
pub data Visit { stop: Stop, minute: Int, on: Int, likely_off: Int, at_least: Int, likely: Int }

pub fn LikelyRun.visits(self) -> List<Visit> {
  // It has every stop at its time, with the run's own loads, and the bus ends empty.
  claim result.size == @bus.route.calls().size and every position, it in result {
    it.stop == @bus.route.stop_at(position)
      and it.minute == @bus.minute_at(position)
      and if @loads.get(position) is some(load) {
        it.on == load.on and it.at_least == load.at_least and it.likely == load.likely
      } else {
        it.on == 0 and it.at_least == 0 and it.likely == 0
      }
  }

  // Its load changes only by those who get on and off.
  claim every position, it in result {
    it.likely
      == (if position == 0 { 0 } else { result[position - 1].likely }) + it.on - it.likely_off
  }

  List.filled_by(@bus.route.calls().size, position => {
    // No load leaves the last stop, even if somebody taps there.
    (on, at_least, likely) = if @loads.get(position) is some(it) {
      (it.on, it.at_least, it.likely)
    } else {
      (0, 0, 0)
    }

    arriving = if position == 0 { 0 } else { @loads[position - 1].likely }
    Visit {
      stop: @bus.route.stop_at(position),
      minute: @bus.minute_at(position),
      on,
      likely_off: arriving + on - likely,
      at_least,
      likely,
    }
  })
}

pub fn without_pattern(runs: [LikelyRun]) -> Int {
  runs.sum(run => run.loads.sum(load => load.without_pattern))
}

// An estimate never loses a rider who is sure, and never adds one who can't be aboard.
pub proof fn likely_load_is_possible(run: LikelyRun, position: Int, rides: [Ride]) {
  require run.is_of(rides) and 0 <= position < run.loads.size
  claim 0
    <= run.loads[position].likely - load_on(run.bus, position, rides)
    <= maybe_on(run.bus, position, rides)

  estimates_fit(run.loads[position].estimated, run.bus, position, rides)
}

// Nobody appears on a bus without tapping, and everybody who gets on gets off.
pub proof fn riders_off_add_up(run: LikelyRun, rides: [Ride]) {
  require run.is_of(rides)
  claim if run.visits() returns visits {
    (every it in visits { it.likely_off >= 0 })
      and visits.sum(it => it.likely_off) == visits.sum(it => it.on)
  }

  prove every position in 1..run.loads.size {
    run.loads[position].likely <= run.loads[position - 1].likely + run.loads[position].on
  } by {
    load_grows_only_by_taps(run, position, rides)
  }

  likely_load_is_possible(run, run.loads.size - 1, rides)
  prove run.loads[0].likely == run.loads[0].on
  prove run.loads[run.loads.size - 1].likely >= 0

  if run.visits() returns visits { balance(visits, visits.size) }
}
