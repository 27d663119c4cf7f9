// Guesses where one ride ended, from where its card turned up afterward.
import ../city/stops { Stop, are_within, squared_meters }
import ./taps { AnyTap, Tap }

// This is a jog, and twice a walking pace, since times are in whole minutes and buses run early.
const fastest_meters_a_minute = 150

// Where the card was seen after a ride, on any line. The day's last boarding has no next one, so
// it's taken to be the ride home, to the stop where the day began.
pub type Clue = next_boarding(AnyTap) | first_boarding(AnyTap) | nothing

// Why a ride has no believable exit.
pub type Doubt =
  | only_tap    // The card has no other boarding, on any line.
  | no_closer   // The bus goes no nearer to the clue than where it was boarded.
  | too_far     // It goes nearer, but not within a walk.
  | too_soon    // It passes within a walk, but too late to make the card's next boarding.
  | other_line  // The clue is on another line, and isn't at one of the town's stops.

pub type Exit = inferred(position: Int) | unknown(doubt: Doubt)

pub fn Clue.stop(self) -> Stop? {
  match self {
    :next_boarding(boarding) | :first_boarding(boarding) => boarding.stop()
    :nothing => none
  }
}

// Whether someone could have got off at `position` and gone on to where the clue has them. The
// jog's 150 m is written out, so that a slip in the constant can't change this rule too.
pub spec fn is_believable(tap: Tap, clue: Clue, walk: Int, position: Int) -> Bool {
  target = clue.stop() else return false
  if not tap.position < position < tap.route.calls().size { return false }
  remaining = squared_meters(tap.route.stop_at(position), target)
  is_in_time = if clue is :next_boarding(next) {
    reach = 150 * (next.minute() - tap.arrival_at(position))
    reach >= 0 and remaining <= reach * reach
  } else {
    true
  }

  remaining <= walk * walk and remaining < squared_meters(tap.stop(), target) and is_in_time
}

// The reason for a ride that has no believable exit, which is the first test that every stop fails.
spec fn reason_for(tap: Tap, clue: Clue, walk: Int) -> Doubt {
  if clue is :nothing { return :only_tap }
  target = clue.stop() else return :other_line
  calls = tap.route.calls()
  at_first = squared_meters(tap.stop(), target)
  if every later in tap.position + 1..calls.size {
    squared_meters(calls[later].stop, target) >= at_first
  } {
    :no_closer
  } else if every later in tap.position + 1..calls.size {
    squared_meters(calls[later].stop, target) > walk * walk
  } {
    :too_far
  } else {
    :too_soon
  }
}

// `walk` is the most meters that anyone is thought to walk between two buses.
pub fn guess_exit(tap: Tap, clue: Clue, walk: Int) -> Exit {
  // An exit is believable, and no believable one leaves a shorter walk.
  claim if result is :inferred(exit) { is_believable(tap, clue, walk, exit) }
  claim if result is :inferred(exit) and clue.stop() is some(target) {
    every other in 0..tap.route.calls().size {
      not is_believable(tap, clue, walk, other)
        or squared_meters(tap.route.stop_at(exit), target)
          <= squared_meters(tap.route.stop_at(other), target)
    }
  }

  // A ride is only given up on when there's nothing to believe.
  claim if result is :unknown(_) {
    every other in 0..tap.route.calls().size { not is_believable(tap, clue, walk, other) }
  }

  claim if result is :unknown(doubt) { doubt == reason_for(tap, clue, walk) }

  if clue is :nothing { return :unknown(:only_tap) }
  target = clue.stop() else return :unknown(:other_line)
  positions = List.filled_by(tap.route.calls().size, position => position)
  believable = positions.filter(
    position => position > tap.position
      and is_a_walk_from(target, tap, position, walk)
      and is_in_time_for(clue, target, tap, position)
  )
  exit = believable.min_by(position => squared_meters(tap.route.stop_at(position), target))
    else return :unknown(doubt_about(tap, target, walk))
  :inferred(exit)
}

// Allowing a longer walk never takes a ride's exit away.
pub proof fn longer_walk_keeps_exit(tap: Tap, clue: Clue, shorter: Int, longer: Int) {
  require 0 <= shorter <= longer
  claim if guess_exit(tap, clue, shorter) returns :inferred(_)
      and guess_exit(tap, clue, longer) returns exit {
    exit is :inferred(_)
  }
}

// Nobody rides a bus to end up further from where they're going. Without that test, a card that
// next boards where it just did would seem to ride one stop and walk back.
fn is_a_walk_from(target: Stop, tap: Tap, position: Int, walk: Int) -> Bool {
  stop = tap.route.stop_at(position)
  are_within(walk, stop, target)
    and squared_meters(stop, target) < squared_meters(tap.stop(), target)
}

fn is_in_time_for(clue: Clue, target: Stop, tap: Tap, position: Int) -> Bool {
  :next_boarding(next) = clue else return true
  spare_minutes = next.minute() - tap.arrival_at(position)
  spare_minutes >= 0
    and are_within(fastest_meters_a_minute * spare_minutes, tap.route.stop_at(position), target)
}

// Names the test that even the stop nearest to the target failed.
fn doubt_about(tap: Tap, target: Stop, walk: Int) -> Doubt {
  nearest = nearest_later_stop(tap, target) else return :no_closer
  if squared_meters(nearest, target) >= squared_meters(tap.stop(), target) { return :no_closer }
  if are_within(walk, nearest, target) { :too_soon } else { :too_far }
}

// This is none for a tap at the end of the route.
pub fn nearest_later_stop(tap: Tap, target: Stop) -> Stop? {
  later = tap.route.calls()[tap.position + 1..]
  later.min_by(call => squared_meters(call.stop, target))?.stop
}
