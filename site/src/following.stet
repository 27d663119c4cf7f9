// The ride that's being followed, and the other cards that have a ride like it.
import ./dashboard
import ./rules/day { Ride }
import ./rules/tally { Outcome, outcome_of }

var picked: Ride? = none

// The exit isn't compared, so that a ride stays in view while a change of walk changes that.
fn is_same(a: Ride, b: Ride) -> Bool { a.tap == b.tap and a.rider == b.rider }

// A card is followed for as long as any of its taps is selected.
pub live focused = if @picked is some(it)
    and dashboard.selected_rides.any(ride => ride.tap.card == it.tap.card) {
  dashboard.day.rides.first_where(ride => is_same(ride, it)) else dashboard.selected_rides.first()
} else {
  dashboard.selected_rides.first()
}

// The card's whole day, including any rides that aren't selected.
pub live rides = dashboard.day.rides.filter(ride => ride.tap.card == @focused?.tap.card)

pub live outcome = @focused.map(ride => outcome_of(ride))

// Each card's first selected ride with the same outcome, in order of card.
pub live alike = dashboard.selected_rides
  .filter(ride => outcome_of(ride) == @outcome)
  .chunks_by(ride => ride.tap.card[..])
  .map(of_card => of_card[0])

pub live position = @alike.find_where(ride => ride.tap.card == @focused?.tap.card)

pub fn focus(ride: Ride) { @picked = ride }

pub fn look_for(wanted: Outcome) {
  @picked = dashboard.selected_rides.first_where(ride => outcome_of(ride) == wanted)
}

// The cards go round in a circle, in either direction.
pub fn step(by: Int) {
  if @alike.is_empty() { return }
  @picked = @alike[if @position is some(at) { (at + by).floor_mod(@alike.size) } else { 0 }]
}
