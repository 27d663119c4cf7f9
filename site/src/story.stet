// Puts into words how a ride's exit was inferred, or why it couldn't be.
import ./city/stops { Stop, meters_between }
import ./rules/day { Ride }
import ./rules/exits { nearest_later_stop }
import ./rules/taps { clock_time }

pub fn explain(ride: Ride) -> Text {
  target = ride.clue.stop() else return "The card wasn't tapped again, so there's nothing to go on."
  evidence = if ride.clue is :next_boarding(_, minute) {
    "The card next boards at {target.label}, at {clock_time(minute)}."
  } else {
    "This is the day's last ride, and the day began at {target.label}."
  }

  "{evidence} {reasoning(ride, target)}"
}

fn reasoning(ride: Ride, target: Stop) -> Text {
  if ride.exit == :unknown(:no_closer) { return "This bus goes no nearer to it." }
  if ride.exit == :unknown(:too_soon) { return "Nobody on this bus could have got there by then." }
  nearest = ride.exit_stop()
    else nearest_later_stop(ride.tap, target)
    else panic("a ride that's too far has a nearest stop")
  meters = meters_between(nearest, target).with_commas()
  match ride.exit {
    :inferred(_) if nearest == target => "This bus calls there."
    :inferred(_) => "That's a walk of {meters} m from {nearest.label}."
    :unknown(_) => "This bus gets no nearer than {nearest.label}, {meters} m away."
  }
}
