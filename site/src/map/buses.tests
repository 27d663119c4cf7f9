import ../city/lines { Line }
import ../rules/buses { Bus }

test "a bus is drawn part of the way to its next stop, on the right of the road" {
  bus = Bus { route: Line.crosstown.outbound(), departure: 480 }
  eastbound = Underway { bus, from: :orchard_row, to: :tannery, progress: 0.1, riders: 0 }
  expect placement(eastbound) == "translate(149.0 371.0)"
  expect placement(Underway { ..eastbound, from: :weavers, to: :old_market })
    == "translate(331.0 436.5)"
}
