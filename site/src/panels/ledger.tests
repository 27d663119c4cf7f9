import test_tabs { css, open_tab }
import ../helpers { ledger_of, open_small_day }
import ../rules/day { Day }

with test_tabs

test "inferred and unknown rides add up to the taps, for whatever is selected" {
  tab = open_small_day()
  expect ledger_of(tab) == ["14", "12", "2"]
  expect tab.texts(css(".ledger small")) == ["taps", "inferred, 86%", "unknown, 14%"]
  tab.click("Highfield")
  expect ledger_of(tab) == ["3", "2", "1"]
  tab.click("08:00–08:59")
  expect ledger_of(tab) == ["1", "0", "1"]
  expect tab.attribute(css(".ledger .bar .unknown"), "style") == "width: 100%;"
  tab.click("Line 1 Crosstown")
  expect ledger_of(tab) == ["2", "2", "0"]
  tab.click("12:00–12:59")
  expect ledger_of(tab) == ["0", "0", "0"]
}

test "a shorter walk leaves more rides unknown" {
  tab = open_small_day()
  tab.type("Longest walk", "350")
  expect tab.texts(css(".walk b")) == ["350 m"]
  expect ledger_of(tab) == ["14", "10", "4"]
}

test "guesses are marked only where the true exits are known" {
  made_up = sample.make_up(1)
  inferred = Day(made_up.taps, 400).rides.filter(ride => ride.exit is :inferred(_))
  wrong = inferred.count(ride => ride.exit_stop() != made_up.true_exits[ride.tap])
  expect open_tab("/").texts(css(".score b")) == [percent(inferred.size - wrong, inferred.size)]
  expect open_small_day().count(css(".score")) == 0
}
