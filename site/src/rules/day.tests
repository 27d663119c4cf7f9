import test_tabs
import ../city/lines { Line }
import ../page_helpers { exits_of, ledger_of, note_of, open_rows }
import ./helpers { day_of, tap }

fn exit_stops(taps: [Tap]) -> List<Stop?> { day_of(taps, 400).rides.map(ride => ride.exit_stop()) }

test "each exit comes from the next boarding, and the last from the day's first stop" {
  taps = [
    tap("a", "07:30", Line.market.outbound(), :highfield),
    tap("a", "07:50", Line.crosstown.outbound(), :old_market),
    tap("a", "17:00", Line.northern.inbound(), :st_annes),
    tap("a", "17:30", Line.market.inbound(), :elm_cross),
  ]
  expect exit_stops(taps) == [:old_market, :hospital, :elm_cross, :highfield]
  expect exit_stops(taps.reversed()) == exit_stops(taps)
}

test "one card's taps say nothing about another's" {
  taps = [
    tap("a", "07:30", Line.ferry.outbound(), :pinecrest),
    tap("b", "17:00", Line.ferry.inbound(), :central),
  ]
  expect day_of(taps, 400).rides.all(ride => ride.exit == :unknown(:only_tap))
}

test "a ride after midnight is the day's last" {
  taps = [
    tap("a", "00:20", Line.ferry.inbound(), :central),
    tap("a", "19:00", Line.ferry.outbound(), :pinecrest),
  ]
  expect day_of(taps, 400).rides.map(ride => ride.clue)
    == [:next_boarding(:on_town_line(taps[0])), :first_boarding(:on_town_line(taps[1]))]
}

test "a card's taps in one minute are taken in the order that they're given" {
  north = tap("a", "08:00", Line.ferry.inbound(), :central)
  south = tap("a", "08:00", Line.ferry.outbound(), :central)
  home = tap("a", "17:00", Line.ferry.inbound(), :lighthouse)
  expect exit_stops([home, north, south]) == [none, :lighthouse, :central]
  expect exit_stops([home, south, north]) == [none, none, :central]
}

test "equal taps are one boarding wherever they are, and its first row sets its order" {
  north = tap("a", "08:00", Line.ferry.inbound(), :central)
  south = tap("a", "08:00", Line.ferry.outbound(), :central)
  home = tap("a", "17:00", Line.ferry.inbound(), :lighthouse)
  expect exit_stops([north, south, home, north]) == [none, none, :lighthouse, :central]
  expect exit_stops([south, north, home, south]) == [none, none, none, :central]
  expect exit_stops([home, north, south, home, south])
    == [none, :lighthouse, :lighthouse, :central, :central]
}

expect day_of([], 400).rides.is_empty()

test "equal rows on another line are one boarding, whatever the case of their stop" with test_tabs {
  (stop, first_exit) = each(("FAR AWAY", "Dunes 07:23"), ("Gate 2", "other_line"))
  tab = open_rows([
    "a,07:00,S1,,Far Away\n",
    "a,07:00,3,Dunes,Highfield\n",
    "a,07:00,S1,,{stop}\n",
    "a,17:00,3,Highfield,Dunes\n",
  ])
  expect exits_of(tab) == [first_exit, "other_line"]
  expect ledger_of(tab) == if stop == "Gate 2" { ["2", "0", "2"] } else { ["2", "1", "1"] }
  expect note_of(tab) == ["2 taps on other lines were left out: S1 2."]
}
