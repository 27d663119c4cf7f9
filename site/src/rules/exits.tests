import test_tabs
import ../city/lines { Line }
import ../page_helpers { exits_of, open_rows, school_day }
import ./helpers { other_tap, tap }

// The bus reaches Central at 08:12, after four stretches of three minutes.
const eastbound = tap("a", "08:00", Line.crosstown.outbound(), :orchard_row)

fn seen(time: Str, stop: Stop) -> AnyTap { other_tap("a", time, "Rail", :town_stop(stop)) }

fn exit_toward(stop: Stop, time: Str, walk: Int) -> Text {
  match guess_exit(eastbound, :next_boarding(seen(time, stop)), walk) {
    :inferred(position) => eastbound.route.stop_at(position).label
    :unknown(doubt) => doubt.name
  }
}

test "a rider gets off at the stop where they next board" {
  expect exit_toward(:central, "17:00", 0) == "Central"
}

test "or at the nearest stop to it, if that's within a walk" {
  expect exit_toward(:arcade, "17:00", 362) == "Eastbank"
  expect exit_toward(:arcade, "17:00", 361) == "too_far"
  expect exit_toward(:st_annes, "17:00", 1000) == "Hospital"
}

test "a stop that the bus has already passed is no exit" {
  expect exit_toward(:westgate, "17:00", 1000) == "no_closer"
}

test "a card that's tapped twice at one stop didn't ride a stop and walk back" {
  expect exit_toward(:orchard_row, "08:30", each(400, 600)) == "no_closer"
}

test "the bus has to arrive before the next boarding" {
  expect exit_toward(:central, "08:12", 400) == "Central"
  expect exit_toward(:central, "08:11", 400) == "too_soon"
}

test "nobody gets off one stop and boards at another in the same minute" {
  // This bus reaches the Library at 07:09, and Old Market, which is 390 m on, at 07:11.
  boarding = tap("a", "07:00", Line.market.outbound(), :highfield)
  expect guess_exit(boarding, :next_boarding(seen("07:09", :old_market)), 400)
    == :unknown(:too_soon)

  // The eastbound bus reaches Eastbank at 08:18, and the Vicarage is 932 m from there.
  expect exit_toward(:vicarage, "08:18", 1000) == "too_soon"
}

test "of two stops that are as near, the earlier is chosen" {
  // The Theater and Central are both 510 m from the Guildhall.
  boarding = tap("a", "08:00", Line.campus.outbound(), :heath_end)
  expect guess_exit(boarding, :first_boarding(seen("06:00", :guildhall)), 600) == :inferred(4)
}

test "a lone tap, or one at the end of the route, has no exit" {
  expect guess_exit(eastbound, :nothing, 1000) == :unknown(:only_tap)
  at_terminus = tap("a", "08:00", Line.crosstown.outbound(), :larkhill)
  expect guess_exit(at_terminus, :first_boarding(seen("06:00", :larkhill)), 1000)
    == :unknown(:no_closer)
}

test "a nearer stop that the bus reaches too late gives way to one that it reaches in time" {
  // St Anne's is 459 m from Foundry Lane, at 08:21, and 332 m from the Hospital, at 08:24.
  expect ["08:24", "08:25", "08:26", "08:27"].map(time => exit_toward(:st_annes, time, 550))
    == ["too_soon", "Foundry Lane", "Foundry Lane", "Hospital"]

  // The Guildhall, at 08:09, is 510 m from Central, which is too far for two minutes.
  expect exit_toward(:central, "08:11", 550) == "too_soon"
}

test "a stop that's only as near as the start is no closer" {
  // The Guildhall is 510 m from both the Theater and Central, which is the next stop.
  boarding = tap("a", "08:00", Line.campus.outbound(), :theater)
  expect guess_exit(boarding, :first_boarding(seen("06:00", :guildhall)), 600)
    == :unknown(:no_closer)
}

test "the walk and the jog both limit the way to a boarding on another line" with test_tabs {
  // The bus reaches Old Market at 07:11, and the Guildhall is 510 m from there.
  (time, with_longer_walk) = each(("07:15", "Old Market 07:11"), ("07:14", "too_soon"))
  tab = open_rows(school_day(time: time, stop: "Guildhall"))
  expect exits_of(tab)[0] == "too_far"
  tab.type("Longest walk", "550")
  expect exits_of(tab)[0] == with_longer_walk
}
