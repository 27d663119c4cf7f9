// Makes up a day of taps, by sending the townspeople about their business.
import random { Rng }
import ../city/stops { Stop, are_within }
import ../rules/day { Ride }
import ../rules/taps { Minute, Tap }
import ./planner { legs_between, walking_minutes }
import ./townspeople { Crowd }

// These are the habits that make exits hard to guess, each with its chance.
const gets_a_lift_home = 0.2
const runs_an_errand = 0.1
const strolls_to_another_stop = 0.4
const shares_the_card = 0.01

const errand_choices = 4
const longest_stroll_meters = 900
const earliest_start = 5 * 60
const latest_start = 23 * 60 + 30

// The inference is given only `taps`. The true exits are kept to mark its guesses afterward.
pub data Sample { taps: List<Tap> = [], true_exits: Map<Tap, Stop> = Map() }

type Rider { card: Text, stop: Stop, minute: Int, party: Int }

pub fn make_up(seed: Int) -> Sample {
  var rng = random.new(seed), sample = Sample {}
  var cards = List.filled_by(Crowd.all.sum(crowd => crowd.people), number => card_name(number))
  rng.shuffle(edit cards)
  for crowd in Crowd.all {
    (homes, places) = (crowd.homes(), crowd.places())
    for _ in 0..crowd.people {
      var rider = Rider {
        card: cards.pop() else panic("there's a card for everyone"),
        stop: pick(edit rng, homes),
        minute: max(earliest_start, around(edit rng, crowd.leaves, crowd.spread)),
        party: if rng.chance(shares_the_card) { 2 } else { 1 },
      }

      place = handiest(edit rng, rider.stop, places, crowd.choices)
      rider.spend_the_day(crowd, place, edit rng, edit sample)
    }
  }

  sample.taps.sort_by(tap => tap.minute)
  sample
}

fn card_name(number: Int) -> Text { (0x1000 + 7 * number).hex(4).upper_ascii() }

fn pick(edit rng: Rng, stops: [Stop]) -> Stop { stops[rng.below(stops.size)] }

// Of a few places picked at random, this is the one that takes the fewest legs to reach.
fn handiest(edit rng: Rng, from: Stop, places: [Stop], choices: Int) -> Stop {
  considered = List.filled_by(choices, _ => pick(edit rng, places))
  considered.min_by(place => legs_between(from, place).size) else panic("there's always a choice")
}

// Four dice make a fair bell curve, and unlike `rng.normal`, they're the same in every browser.
fn around(edit rng: Rng, mean: Int, spread: Int) -> Int {
  reach = spread * 7 / 8
  var minutes = mean
  for _ in 0..4 { minutes += rng.between(-reach, reach) }
  minutes
}

fn Rider.spend_the_day(edit self, crowd: Crowd, place: Stop, edit rng: Rng, edit sample: Sample) {
  home = @stop
  @travel_to(place, edit sample)
  @minute += max(40, around(edit rng, crowd.stays, crowd.spread))
  if rng.chance(strolls_to_another_stop) { @stroll(edit rng) }
  if rng.chance(runs_an_errand) {
    @travel_to(handiest(edit rng, @stop, Stop.all, errand_choices), edit sample)
    @minute += rng.between(35, 90)
  }

  if not rng.chance(gets_a_lift_home) { @travel_to(home, edit sample) }
}

fn Rider.stroll(edit self, edit rng: Rng) {
  next = pick(edit rng, Stop.all.filter(stop => are_within(longest_stroll_meters, @stop, stop)))
  @minute += walking_minutes(@stop, next)
  @stop = next
}

fn Rider.travel_to(edit self, destination: Stop, edit sample: Sample) {
  if @minute > latest_start { return }
  for leg in legs_between(@stop, destination) {
    match leg {
      :walk(minutes) => @minute += minutes
      :ride(route, on, off) => {
        (headway, lead) = (route.line.headway, route.minutes_between(0, on))
        minute = Minute((@minute - lead).ceil_div(headway) * headway + lead)
        tap = Tap { card: @card, minute, route, position: on }
        for _ in 0..@party { sample.taps.push(tap) }
        sample.true_exits[tap] = route.stop_at(off)
        @minute = tap.arrival_at(off) + 1
      }
    }
  }

  @stop = destination
}

// How many of these rides' exits were inferred at the very stop where the rider got off.
pub fn count_right(rides: [Ride], true_exits: Map<Tap, Stop>) -> Int {
  rides.count(ride => ride.exit_stop() is some(stop) and true_exits.get(ride.tap) == stop)
}
