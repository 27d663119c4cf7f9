// Each bus's likely load, which takes its riders with unknown exits to travel like the others. It
// counts riders and names none of them, so no ride gains an exit here.
import ./buses { Bus, bus_of, load_on }
import ./day { Ride }
import ./patterns { Pattern, Patterns, count_past, is_pattern, pattern_rides, rounded_share }
import ./runs { BusLoad, Run, Visit, has_each_bus_once, sure_runs, taps_at, unknown_at }

part proofs/likely

// Those who boarded at an earlier stop, and whose exit is unknown.
pub spec fn maybe_on(bus: Bus, position: Int, rides: [Ride]) -> Int {
  rides.count(
    ride => bus_of(ride.tap) == bus and ride.tap.position < position and ride.exit is :unknown(_)
  )
}

// Of the riders with unknown exits from the stop `from`, those who likely ride on past a later one.
spec fn estimate(bus: Bus, from: Int, position: Int, rides: [Ride]) -> Int {
  pattern = pattern_rides(bus, from, rides)
  if pattern.is_empty() { return 0 }
  rounded_share(unknown_at(bus, from, rides), count_past(position, pattern), pattern.size)
}

spec fn is_likely_load(load: BusLoad, bus: Bus, position: Int, rides: [Ride]) -> Bool {
  has_pattern = not pattern_rides(bus, position, rides).is_empty()
  load.has_counts_of(bus, position, rides)
    and load.without_pattern == (if has_pattern { 0 } else { unknown_at(bus, position, rides) })
    and load.likely == load.at_least + load.estimated.sum()
    and load.estimated.size == position
    and every from, riders in load.estimated { riders == estimate(bus, from, position, rides) }
}

pub spec fn is_likely_run(run: Run, rides: [Ride]) -> Bool {
  opaque

  every position, load in run.loads { is_likely_load(load, run.bus, position, rides) }
}

pub spec fn are_likely_runs(runs: [Run], rides: [Ride]) -> Bool {
  has_each_bus_once(runs, rides) and every run in runs { is_likely_run(run, rides) }
}

pub fn likely_runs(rides: [Ride]) -> List<Run> {
  claim are_likely_runs(result, rides)

  patterns = Patterns(rides)
  sure = sure_runs(rides)
  likely = sure.map(run => run_with_estimates(run, patterns))

  // Stating this keeps the search for the proof short.
  prove every i, run in likely { run.bus == sure[i].bus and is_likely_run(run, rides) }
  likely
}

fn run_with_estimates(sure: Run, patterns: Patterns) -> Run {
  claim result.bus == sure.bus
  claim every rides: List<Ride> {
    if patterns.are_of(rides) and sure.has_counts_of(rides) { is_likely_run(result, rides) }
  }

  parties = List.filled_by(sure.loads.size, from => Party {
    riders: sure.loads[from].unknown,
    pattern: patterns.at(sure.bus, from),
  })

  prove every rides: List<Ride> {
    if patterns.are_of(rides) and sure.has_counts_of(rides) {
      are_parties_of(sure.bus, parties, rides)
    }
  }

  loads = List.filled_by(parties.size, at => load_with_estimates(sure.loads[at], at, parties))
  Run { bus: sure.bus, loads }
}

fn load_with_estimates(sure: BusLoad, position: Int, parties: [Party]) -> BusLoad {
  require 0 <= position < parties.size
  claim every bus: Bus {
    every rides: List<Ride> {
      if are_parties_of(bus, parties, rides) and sure.has_counts_of(bus, position, rides) {
        is_likely_load(result, bus, position, rides)
      }
    }
  }

  estimated = List.filled_by(position, from => parties[from].riding_past(position))
  BusLoad {
    ..sure,
    likely: sure.at_least + estimated.sum(),
    without_pattern: if parties[position].pattern is none { sure.unknown } else { 0 },
    estimated,
  }
}

// The riders with unknown exits who boarded one bus at one stop.
data Party { riders: Int, pattern: Pattern? }

spec fn are_parties_of(bus: Bus, parties: [Party], rides: [Ride]) -> Bool {
  parties.size == bus.route.calls().size - 1 and every from, party in parties {
    party.riders == unknown_at(bus, from, rides)
      and is_pattern(party.pattern, bus.route, pattern_rides(bus, from, rides))
  }
}

// With no pattern, they ride one stop, so none of them goes past a later one.
fn Party.riding_past(self, later: Int) -> Int {
  if @pattern is some(it) { it.riding_past(later, @riders) } else { 0 }
}

pub fn without_pattern(runs: [Run]) -> Int {
  runs.sum(run => run.loads.sum(load => load.without_pattern))
}

// An estimate never loses a rider who is sure, and never adds one who can't be aboard.
pub proof fn likely_load_is_possible(run: Run, position: Int, rides: [Ride]) {
  require is_likely_run(run, rides) and 0 <= position < run.loads.size
  claim 0
    <= run.loads[position].likely - load_on(run.bus, position, rides)
    <= maybe_on(run.bus, position, rides)

  estimates_fit(run.loads[position].estimated, run.bus, position, rides)
}

// Nobody appears on a bus without tapping, and everybody who gets on gets off.
pub proof fn riders_off_add_up(run: Run, rides: [Ride]) {
  require is_likely_run(run, rides)
  claim if run.visits() returns visits {
    (every it in visits { it.likely_off >= 0 })
      and visits.sum(it => it.likely_off) == visits.sum(it => it.on)
  }

  prove every position in 1..run.loads.size {
    run.loads[position].likely <= run.loads[position - 1].likely + run.loads[position].on
  } by {
    load_grows_only_by_taps(run, position, rides)
  }

  likely_load_is_possible(run, run.loads.size - 1, rides)
  prove run.loads[0].likely == run.loads[0].on

  if run.visits() returns visits { balance(visits, visits.size) }
}
