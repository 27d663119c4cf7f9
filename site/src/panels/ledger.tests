import test_tabs { css, open_tab }
import ../page_helpers {
  anns_day, exported, exported_note, ledger_of, note_of, open_file, open_rows, open_small_day,
  school_day, small_day,
}
import ../rules/day { Day }
import ../rules/helpers { header }
import ../rules/taps { on_town_lines }

with test_tabs

test "inferred and unknown rides add up to the taps, for whatever is selected" {
  tab = open_small_day()
  expect ledger_of(tab) == ["14", "12", "2"]
  expect tab.texts(css(".ledger small")) == ["taps", "inferred, 86%", "unknown, 14%"]
  tab.click("Highfield")
  expect ledger_of(tab) == ["3", "2", "1"]
  tab.click("08:00–08:59")
  expect ledger_of(tab) == ["1", "0", "1"]
  expect tab.attribute(css(".ledger .bar .unknown"), "style") == "width: 100%;"
  tab.click("Line 1 Crosstown")
  expect ledger_of(tab) == ["2", "2", "0"]
  tab.click("12:00–12:59")
  expect ledger_of(tab) == ["0", "0", "0"]
}

test "a shorter walk leaves more rides unknown" {
  tab = open_small_day()
  tab.type("Longest walk", "350")
  expect tab.texts(css(".walk b")) == ["350 m"] and tab.value("Longest walk") == "350"
  expect ledger_of(tab) == ["14", "10", "4"]
}

test "guesses are marked only where the true exits are known" {
  made_up = sample.make_up(1)
  inferred = Day(on_town_lines(made_up.taps), 400).rides.filter(ride => ride.exit is :inferred(_))
  wrong = inferred.count(ride => ride.exit_stop() != made_up.true_exits[ride.tap])
  expect open_tab("/").texts(css(".score b")) == [percent(inferred.size - wrong, inferred.size)]
  expect open_small_day().count(css(".score")) == 0
}

test "the first made-up day has the figures that README.md gives" {
  tab = open_tab("/")
  expect tab.texts(css(".ledger small"))[1] == "inferred, 88%"
    and tab.texts(css(".score b")) == ["96%"]
}

test "the guesses that are marked are the selected ones" {
  made_up = sample.make_up(1)
  inferred = Day(on_town_lines(made_up.taps), 400).rides
    .filter(ride => ride.exit is :inferred(_) and ride.tap.stop() == :central)
  right = inferred.count(ride => ride.exit_stop() == made_up.true_exits[ride.tap])
  tab = open_tab("/")
  tab.click("Central")
  expect tab.texts(css(".score b")) == [percent(right, inferred.size)]

  // A selection with no unknown rides is marked too.
  tab.click("Highfield")
  tab.click("05:00–05:59")
  expect ledger_of(tab) == ["2", "2", "0"] and tab.count(css(".score")) == 1

  // Nobody boards there so late, so there's nothing to mark.
  tab.click("Larkhill")
  tab.click("00:00–00:59")
  expect ledger_of(tab) == ["0", "0", "0"] and tab.count(css(".score")) == 0
}

test "the walk starts at 400 m, and goes from 0 to 1,000 m" {
  tab = open_small_day()
  expect tab.value("Longest walk") == "400"
  expect ["min", "max"].map(name => tab.attribute("Longest walk", name)) == ["0", "1000"]
}

test "every panel follows the walk" {
  // With no walk, ed's first ride has no exit, and nor has cy's. So ed's transfer goes too.
  tab = open_small_day()
  tab.type("Longest walk", "0")
  expect tab.texts(css(".destinations li"))
    == ["Highfield 2", "Hospital 2", "Orchard Row 1", "Unknown 4"]
  expect tab.texts(css(".transfers li"))
    == ["1 → 3 Old Market 2", "3 → 1 Old Market 2", "2 → 1 Central 1"]
  expect tab.texts(css(".load .outbound .aboard")).join(" ") == "1 1 0 2 2 2 2 2 2 0"
  expect tab.attribute("08:00–08:59", "aria-description") == "0 inferred, 4 unknown"
  tab.click("Missing links")
  expect tab.has_text(css(".summary"), "Of the 5 journeys whose end is known, 4 (80%) have no")
}

test "an export opens, and its note stays whatever is picked" {
  tab = open_rows(exported)
  expect ledger_of(tab) == ["2", "2", "0"] and note_of(tab) == [exported_note]
  expect tab.attribute("07:00–07:59", "aria-description") == "1 inferred, 0 unknown"
  tab.click("Line 1 Crosstown")
  expect ledger_of(tab) == ["0", "0", "0"] and note_of(tab) == [exported_note]
  tab.click("Line 1 Crosstown")
  tab.click("Highfield")
  expect ledger_of(tab) == ["1", "1", "0"] and note_of(tab) == [exported_note]
  tab.click("18:00–18:59")
  expect ledger_of(tab) == ["0", "0", "0"] and note_of(tab) == [exported_note]
}

test "New day takes the note away, and so does a file with no other lines" {
  tab = open_rows(exported)
  tab.click("New day")
  expect note_of(tab) == []
  open_file(tab, "again.csv", header + exported.join(""))
  expect note_of(tab) == [exported_note]
  open_file(tab, "small.csv", small_day)
  expect note_of(tab) == []
}

test "the note names an export's three commonest other lines, and counts the rest" {
  lines = ["9", "Ferry", "Ferry", "8", "9", "Ferry"]
  tab = open_rows(exported + List.filled_by(6, i => "c{i},09:00,{lines[i]},,\n"))
  expect ledger_of(tab) == ["2", "2", "0"]
  expect note_of(tab)
    == ["9 taps on other lines were left out: Ferry 3, Rail 2 and 9 2, and 2 more lines."]
}

test "a stop that's only boarded on another line has no taps, and the note still counts it" {
  tab = open_rows(school_day())
  tab.click("Library")
  expect ledger_of(tab) == ["0", "0", "0"]
  expect note_of(tab) == ["1 tap on another line was left out: S1 1."]
}

fn on_lines(names: [Text]) -> List<Text> { anns_day + names.map(name => "x,09:00,{name},,\n") }

test "the note on other lines reads well for one tap, for one more line, and for thousands" {
  set_time_limit(120s)
  expect note_of(open_rows(on_lines([]))) == []
  expect note_of(open_rows(on_lines(["Rail"]))) == ["1 tap on another line was left out: Rail 1."]
  expect note_of(open_rows(on_lines(["c", "b", "a"])))
    == ["3 taps on other lines were left out: c 1, b 1 and a 1."]
  expect note_of(open_rows(on_lines(["c", "b", "a", "d", "d"])))
    == ["5 taps on other lines were left out: d 2, c 1 and b 1, and 1 more line."]
  expect note_of(open_rows(on_lines(List.filled_by(2400, i => if i % 2 == 0 {
    "Rail"
  } else {
    "S{i}"
  }))))
    == ["2,400 taps on other lines were left out: Rail 1,200, S1 1 and S3 1, and 1,198 more lines."]
}

test "long names are compared whole, cut short in the note, and fit a phone" {
  forty = "W".repeat(40)
  tab = open_rows(on_lines([forty + "a", forty, forty + "b".repeat(30_000), forty + "a"]))
  expect note_of(tab)
    == ["4 taps on other lines were left out: {forty}… 2, {forty} 1 and {forty}… 1."]
  tab.resize(360, 700)
  expect not tab.overflows_horizontally(css("html"))
    and not tab.overflows_horizontally(css(".left-out"))
}
