// Puts into words how a ride's exit was inferred, or why it couldn't be.
import ./city/stops { meters_between }
import ./rules/day { Ride }
import ./rules/exits { nearest_later_stop }
import ./rules/quoting { quoted }
import ./rules/taps { AnyTap, clock_time }

pub fn explain(ride: Ride) -> Text {
  evidence = match ride.clue {
    :next_boarding(next) =>
      "The card next boards {whereabouts(next)}, at {clock_time(next.minute())}."
    :first_boarding(first) => "This is the day's last ride, and the day began {whereabouts(first)}."
    :nothing => return "The card wasn't tapped again, so there's nothing to go on."
  }

  "{evidence} {reasoning(ride)}"
}

fn whereabouts(boarding: AnyTap) -> Text {
  var parts = List<Text>()
  if boarding is :on_other_line(other) { parts.push("on another line, {quoted(other.line)}") }
  if boarding.stop() is some(stop) { parts.push("at {stop.label}") }
  parts.join(", ")
}

fn reasoning(ride: Ride) -> Text {
  target = ride.clue.stop()
    else return "That wasn't at one of the town's stops, so there's nothing to go on."
  if ride.exit == :unknown(:no_closer) { return "This bus goes no nearer to it." }
  if ride.exit == :unknown(:too_soon) { return "Nobody on this bus could have got there by then." }
  nearest = ride.exit_stop()
    else nearest_later_stop(ride.tap, target)
    else panic("a ride that's too far has a nearest stop")
  meters = meters_between(nearest, target).with_commas()
  match ride.exit {
    :inferred(_) if nearest == target => "This bus calls there."
    :inferred(_) => "That's a walk of {meters} m from {nearest.label}."
    :unknown(_) => "This bus gets no nearer than {nearest.label}, {meters} m away."
  }
}
