// The steps toward proving that a likely load is possible, and that its riders add up.
part of likely

proof fn balance(visits: [Visit], count: Int) {
  require 0 < count <= visits.size
  require every position, it in visits {
    it.likely
      == (if position == 0 { 0 } else { visits[position - 1].likely }) + it.on - it.likely_off
  }

  claim visits[..count].sum(it => it.on) - visits[..count].sum(it => it.likely_off)
    == visits[count - 1].likely

  if count > 1 { balance(visits, count - 1) }
}

proof fn load_grows_only_by_taps(run: Run, position: Int, rides: [Ride]) {
  require is_likely_run(run, rides) and 0 < position < run.loads.size
  claim run.loads[position].likely <= run.loads[position - 1].likely + run.loads[position].on

  (before, after) = (run.loads[position - 1].estimated, run.loads[position].estimated)
  prove load_on(run.bus, position, rides) + unknown_at(run.bus, position - 1, rides)
    <= load_on(run.bus, position - 1, rides) + taps_at(run.bus, position, rides)
  prove every from in 0..position - 1 { after[from] <= before[from] } by {
    estimate_shrinks(run.bus, from, position, rides)
  }

  smaller_parts(after[..position - 1], before)
  estimate_shrinks(run.bus, position - 1, position, rides)
}

proof fn smaller_parts(smaller: [Int], larger: [Int]) {
  require smaller.size == larger.size and every i, it in smaller { it <= larger[i] }
  claim smaller.sum() <= larger.sum()

  if smaller.size > 0 {
    smaller_parts(smaller[..smaller.size - 1], larger[..larger.size - 1])
  }
}

proof fn estimates_fit(estimated: [Int], bus: Bus, position: Int, rides: [Ride]) {
  require estimated.size <= position < bus.route.calls().size
  require every from, riders in estimated { riders == estimate(bus, from, position, rides) }
  claim 0 <= estimated.sum() <= maybe_on(bus, estimated.size, rides)

  if estimated.size > 0 {
    last = estimated.size - 1
    estimates_fit(estimated[..last], bus, position, rides)
    estimate_shrinks(bus, last, position, rides)
    prove maybe_on(bus, last + 1, rides)
      == maybe_on(bus, last, rides) + unknown_at(bus, last, rides)
  }
}

proof fn estimate_shrinks(bus: Bus, from: Int, position: Int, rides: [Ride]) {
  require 0 <= from < position < bus.route.calls().size
  claim 0 <= estimate(bus, from, position, rides) <= unknown_at(bus, from, rides)
  claim estimate(bus, from, position, rides) <= estimate(bus, from, position - 1, rides)

  pattern = pattern_rides(bus, from, rides)
  if not pattern.is_empty() {
    share_grows(
      unknown_at(bus, from, rides),
      count_past(position, pattern),
      count_past(position - 1, pattern),
      pattern.size,
    )
  }
}

proof fn share_grows(riders: Int, less: Int, more: Int, whole: Int) {
  require riders >= 0 and 0 <= less <= more <= whole and whole > 0
  claim 0 <= rounded_share(riders, less, whole) <= rounded_share(riders, more, whole) <= riders
}
