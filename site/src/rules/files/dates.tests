import test_tabs { css, open_tab }
import ../../page_helpers { exported, exported_note, ledger_of, note_of, open_file, open_small_day }
import ../helpers { header, refusal, taps_in }

// The times are at each end of the two parts of a day. The first two dates differ only in spaces.
table When     | time: Str | part: Str {
  first_thing  | "04:00"   | "from 04:00 to 23:59"
  last_thing   | "23:59"   | "from 04:00 to 23:59"
  midnight     | "00:00"   | "after midnight"
  as_timetable | "24:30"   | "after midnight"
  before_dawn  | "03:59"   | "after midnight"
}

table Written | cell: Str      | date: Str {
  monday      | "2027-01-04"   | "2027-01-04"
  padded      | " 2027-01-04 " | "2027-01-04"
  respelled   | "2027-1-4"     | "2027-1-4"
  blank       | ""             | ""
}

test "a file opens just when each part of its day has one date" (rows: List<(When, Written)>) {
  var text = "card,time,line,toward,stop, Date\n"
  for i, (when, written) in rows {
    text.add("c{i},{when.time},2,Lighthouse,Central,{written.cell}\n")
    other = rows[..i].first_where(it => it.0.part == when.part and it.1.date != written.date)
    if other is some((_, earlier)) {
      // A later row that differs too isn't the one that's named.
      expect refusal(text + each("", "z,{when.time},2,Lighthouse,Central,later"))
        == "Row {i + 2}: its date is “{written.date}”, but earlier rows {when.part} have "
          + "“{earlier.date}”. A file can hold only one day."
      return
    }

    expect taps_in(text).size == i + 1
  }
}

test "a row on another line can be the first to give a date, by its own time" {
  dated = "card,time,line,toward,stop,date\nr,23:59:59,Rail,,,Monday\nr,00:00:00,Rail,,,Tuesday\n"
  expect refusal(dated + "a,08:00,3,Dunes,Library,Monday") == "accepted"
  expect refusal(dated + "a,08:00,3,Dunes,Library,Tuesday").starts_with("Row 4: its date is")
  expect refusal(dated + "a,03:59,3,Dunes,Library,Monday").starts_with("Row 4: its date is")
}

test "a file of several days is refused, but one that runs past midnight is opened" with test_tabs {
  columns = "date," + header
  tab = open_small_day()
  open_file(
    tab,
    "week.csv",
    columns + "2027-01-04,a,07:00,3,Dunes,Highfield\n2027-01-08,a,17:27,3,Highfield,Old Market",
  )
  expect ledger_of(tab) == ["14", "12", "2"] and tab.texts(css(".source")) == ["small.csv"]
  expect tab.is_visible(
    "week.csv wasn't opened. Row 3: its date is “2027-01-08”, but earlier rows from 04:00 to 23:59 have “2027-01-04”. A file can hold only one day."
  )

  open_file(
    tab,
    "night.csv",
    columns + "2027-01-04,a,22:00,3,Dunes,Highfield\n2027-01-05,a,00:27,3,Highfield,Old Market",
  )
  expect ledger_of(tab) == ["2", "2", "0"]
}

test "a row on another line has its date checked" with test_tabs {
  text = "date," + header + exported.map(row => "2027-01-04,{row}").join("")
  tab = open_tab("/")
  open_file(tab, "two.csv", text.replace("2027-01-04,s,", "2027-01-05,s,"))
  expect tab.has_text(css(".toast"), "two.csv wasn't opened. Row 4: its date is “2027-01-05”")
  open_file(tab, "one.csv", text)
  expect ledger_of(tab) == ["2", "2", "0"] and note_of(tab) == [exported_note]
}
