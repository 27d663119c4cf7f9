import test_tabs { BrowserTab, css, open_tab, wait }
import ./page_helpers { anns_day, ledger_of, note_of, open_file, open_small_day, small_day }
import ./rules/helpers { header }

with test_tabs

test "a bad file is refused with the reason, and the open taps stay" {
  tab = open_small_day()
  open_file(tab, "bad.csv", small_day + "\nfay,09:00,,Dunes,Highfield")
  expect tab.is_visible("bad.csv wasn't opened. Row 16: the line is blank.")
  tab.add_file("photo.png", "image/png", [0x89, 0xff, 0xfe])
  tab.drop_files(css(".app"), ["photo.png"])
  expect tab.is_visible("photo.png wasn't opened. It isn't UTF-8 text.")
  open_file(tab, "huge.csv", "x".repeat(10_000_001))
  expect tab.is_visible("huge.csv wasn't opened. It's over 10 MB.")
  expect tab.texts(css(".source")) == ["small.csv"]
}

test "of two files that are dropped together, the first is opened, and the page says so" {
  tab = open_tab("/")
  for name in ["morning.csv", "evening.csv"] { tab.add_file(name, "text/csv", small_day.bytes) }
  tab.drop_files(css(".app"), ["morning.csv", "evening.csv"])
  expect tab.texts(css(".source")) == ["morning.csv"]
  expect tab.is_visible("Of those 2 files, only morning.csv is read. One can be open at a time.")
}

test "a drop passes without a notice only when all of its taps are counted" {
  set_time_limit(120s)
  files = each(1, 2, 3)
  bad_one = each(none, 0, 1)
  tab = open_tab("/")
  names = List.filled_by(files, i => "part{i}.csv")
  for i, name in names {
    tab.add_file(name, "text/csv", (if bad_one == i { "no taps" } else { small_day }).bytes)
  }

  tab.drop_files(css(".app"), names)
  expect (tab.count(css("[data-kind]")) == 0) == (ledger_of(tab)[0] == "{14 * files}")
}

test "a file of exactly 10 MB is opened" {
  set_time_limit(120s)
  tab = open_tab("/")
  open_file(tab, "padded.csv", small_day.pad_end(10_000_000))
  expect ledger_of(tab) == ["14", "12", "2"]
}

test "the largest file opens, even when one card has half of its taps" {
  set_time_limit(180s)
  var text: Text = header
  for card in 0..75_000 {
    text.add("r{card},08:00,2,Lighthouse,Pinecrest\nr{card},17:10,2,Pinecrest,Central\n")
    text.add("cash,{5 + card % 18}:00,3,Dunes,Library\ncash,{5 + card % 18}:30,3,Highfield,Dunes\n")
  }

  expect 9_000_000 < text.size <= 10_000_000
  tab = open_tab("/")
  open_file(tab, "large.csv", text)
  expect ledger_of(tab)[0] == "300,000"
  tab.click("Follow a card")
  expect tab.has_text(css(".diary h3"), "Card cash") and tab.count(css(".diary .ride")) < 100

  // The 75,000 ride from Pinecrest to Central, and back.
  for name in ["Likely", "Crowded buses", "Line 2, 08:00 to Lighthouse", "Download loads"] {
    tab.click(name)
  }

  expect tab.texts(css(".run .riders"))[..5] == ["75,000", "75,000", "75,000", "75,000", "0"]
  expect tab.downloads()[0].text().lines()[1]
    == "2,Lighthouse,08:00,Pinecrest,08:00,75000,0,75000,75000"
}

test "the largest file opens, even when nearly every row is on a line of its own" {
  set_time_limit(180s)
  var text = header + "a,08:00:30,2,Lighthouse,Pinecrest\n"
  for number in 0..500_000 { text.add("r,8:00:59,S{number},,\n") }
  text.add("r,8:00:59,S499999,,\n")

  expect 9_000_000 < text.size <= 10_000_000
  tab = open_tab("/")
  open_file(tab, "large.csv", text)
  expect ledger_of(tab) == ["1", "0", "1"]
  expect note_of(tab) == [
    "500,001 taps on other lines were left out: S499999 2, S0 1 and S1 1, and 499,997 more lines.",
  ]
}

// The first file has the small day, and is held back. Any other has ann's day, and is read at once.
type SlowReading { first: File? = none, is_held: Bool = true }

SlowReading is Reading {
  fn text_of(edit self, file: File) -> Reading.text_of {
    if @first is none { @first = file }
    if @first != file { return :text(header + anns_day.join("")) }

    // A fake that answers :timed_out has nothing yet, and is asked again later.
    if @is_held { :timed_out } else { :text(small_day) }
  }
}

fn start_slow_read() -> BrowserTab {
  tab = open_tab("/")
  open_file(tab, "slow.csv", small_day)
  expect tab.texts(css(".source")) == ["Made-up day 1"]
  tab
}

test "a slow file opens once it has been read" with Reading = SlowReading {} {
  tab = start_slow_read()
  Reading.is_held = false
  wait(10s)
  expect tab.texts(css(".source")) == ["slow.csv"] and ledger_of(tab) == ["14", "12", "2"]
}

test "New day wins over a file that's still being read" with Reading = SlowReading {} {
  tab = start_slow_read()
  tab.click("New day")
  made_up_ledger = ledger_of(tab)
  Reading.is_held = false
  wait(10s)
  expect tab.texts(css(".source")) == ["Made-up day 2"] and ledger_of(tab) == made_up_ledger
  expect tab.count(css(".toast")) == 0
}

test "a second file wins over one that's still being read" with Reading = SlowReading {} {
  tab = start_slow_read()
  open_file(tab, "quick.csv", header + anns_day.join(""))
  Reading.is_held = false
  wait(10s)
  expect tab.texts(css(".source")) == ["quick.csv"] and ledger_of(tab) == ["4", "4", "0"]
  expect tab.count(css(".toast")) == 0
}
