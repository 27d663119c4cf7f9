import ./helpers { header, refusal }

test "no refusal quotes more than 40 characters of a cell, whichever cell it is" {
  letter = each("x", "é", "🚌")
  for length in [39, 40, 41, 5000] {
    long = letter.repeat(length)
    quote = if length <= 40 { "“{long}”" } else { "“{letter.repeat(40)}…”" }
    for column in 0..6 {
      for row in 0..2 {
        var rows = List.filled(2, "a,08:00,2,Lighthouse,Central,Monday".split_text(","))
        rows[row][column] = long
        reason = refusal(
          "card,time,line,toward,stop,date\n"
            + rows.map(cells => cells.map(it => "{it}").join(",")).join("\n")
        )

        // Any name will do for a card, or for another line.
        expect if column is 0 | 2 { reason == "accepted" } else { reason.contains(quote) }
        expect reason.char_count() < 200
      }
    }

    // Nor is a cell quoted at length when it's in the header, or breaks the rules of CSV.
    for text in [
      "{long},{long}\n",
      "{long}\n",
      header + "\"{long}",
      header + "{long}\"a",
      header + long,
    ] {
      expect refusal(text) != "accepted" and not refusal(text).contains(letter.repeat(41))
    }
  }
}
