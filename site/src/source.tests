import test_tabs { BrowserTab, css, open_tab, wait }
import ./page_helpers { anns_day, ledger_of, open_file, small_day }
import ./rules/helpers { header }

// The first file has the small day, and is held back. Any other has ann's day, and is read at once.
type SlowReading { first: File? = none, is_held: Bool = true }

SlowReading is Reading {
  fn text_of(edit self, file: File) -> Reading.text_of {
    if @first is none { @first = file }
    if @first != file { return :text(header + anns_day.join("")) }

    // A fake that answers :timed_out has nothing yet, and is asked again later.
    if @is_held { :timed_out } else { :text(small_day) }
  }
}

with test_tabs, Reading = SlowReading {}

fn start_slow_read() -> BrowserTab {
  tab = open_tab("/")
  open_file(tab, "slow.csv", small_day)
  expect tab.texts(css(".source")) == ["Made-up day 1"]
  tab
}

test "a slow file opens once it has been read" {
  tab = start_slow_read()
  Reading.is_held = false
  wait(10s)
  expect tab.texts(css(".source")) == ["slow.csv"] and ledger_of(tab) == ["14", "12", "2"]
}

test "New day wins over a file that's still being read" {
  tab = start_slow_read()
  tab.click("New day")
  made_up_ledger = ledger_of(tab)
  Reading.is_held = false
  wait(10s)
  expect tab.texts(css(".source")) == ["Made-up day 2"] and ledger_of(tab) == made_up_ledger
  expect tab.count(css(".toast")) == 0
}

test "a second file wins over one that's still being read" {
  tab = start_slow_read()
  open_file(tab, "quick.csv", header + anns_day.join(""))
  Reading.is_held = false
  wait(10s)
  expect tab.texts(css(".source")) == ["quick.csv"] and ledger_of(tab) == ["4", "4", "0"]
  expect tab.count(css(".toast")) == 0
}
