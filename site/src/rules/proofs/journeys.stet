// The step toward proving that every ride is in exactly one journey.
part of journeys

proof fn longer_last_journey(before: [Journey], after: [Journey], ride: Ride) {
  require after.size == before.size > 0
  require after[..after.size - 1] == before[..before.size - 1]
  require after[after.size - 1].rides == before[before.size - 1].rides + [ride]
  claim after.flat_map(journey => journey.rides)
    == before.flat_map(journey => journey.rides) + [ride]
}
