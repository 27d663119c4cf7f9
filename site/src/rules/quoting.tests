import test_tabs { css, open_tab }
import ../page_helpers { open_file, open_small_day, small_day }
import ./helpers { header, refusal }

test "no refusal quotes more than 40 characters of a cell, whichever cell it is" {
  letter = each("x", "é", "🚌")
  for length in [39, 40, 41, 5000] {
    long = letter.repeat(length)
    quote = if length <= 40 { "“{long}”" } else { "“{letter.repeat(40)}…”" }
    for column in 0..6 {
      for row in 0..2 {
        var rows = List.filled(2, "a,08:00,2,Lighthouse,Central,Monday".split_text(","))
        rows[row][column] = long
        reason = refusal(
          "card,time,line,toward,stop,date\n"
            + rows.map(cells => cells.map(it => "{it}").join(",")).join("\n")
        )

        // Any name will do for a card, or for another line.
        expect if column is 0 | 2 { reason == "accepted" } else { reason.contains(quote) }
        expect reason.char_count() < 200
      }
    }

    // Nor is a cell quoted at length when it's in the header, or breaks the rules of CSV.
    for text in [
      "{long},{long}\n",
      "{long}\n",
      header + "\"{long}",
      header + "{long}\"a",
      header + long,
    ] {
      expect refusal(text) != "accepted" and not refusal(text).contains(letter.repeat(41))
    }
  }
}

test "a huge bad cell is quoted only as far as its 40th character" with test_tabs {
  tab = open_small_day()
  forty = "x".repeat(40)
  open_file(tab, "huge.csv", small_day + "\nfay,09:00,3,Dunes," + "x".repeat(30_000))
  expect tab.is_visible("huge.csv wasn't opened. Row 16: there's no stop called “{forty}…”.")
  open_file(tab, "long.csv", small_day + "\nfay,09:00,3,Dunes," + forty)
  expect tab.is_visible("long.csv wasn't opened. Row 16: there's no stop called “{forty}”.")
}

test "a notice that quotes the widest letters stays on a phone's screen" with test_tabs {
  tab = open_tab("/")
  tab.resize(360, 700)
  open_file(tab, "wide.csv", small_day + "\nfay,09:00,3,Dunes," + "W".repeat(30_000))
  notice = tab.bounding_box(css(".toast"))
  expect notice.x >= 0.0 and notice.x + notice.width <= 360.0 and notice.y >= 0.0
  expect not tab.overflows_horizontally(css(".toast"))
}
