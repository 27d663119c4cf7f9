# Reviews

## 2027-01-09, of 479bd3b

Two small bugs, and none in the inference, the loads or the ranking.

**Tried,** on the built page in Chromium:
- A separate model of README.md's rules, against the first made-up day and seven random files with
  seconds, other lines, shared cards and taps at both ends of the day. Over four walks and 320
  selections, the ledger, destinations, transfers, both load charts, ranking, crowded buses and both
  downloads all agreed with it.
- Some 60 odd files: other separators and encodings, blank and short rows, a file cut short, one
  pasted after another, odd names and dates. Also the same file twice, an edited one, a download
  opened again, and 60 new days.
- Files of 10 MB, with one card, one minute, one journey or all other lines. Each opened in under
  2 s.
- Every stop by mouse and by name, four sizes of window, a card with 400 rides, and changing the
  taps while the day plays.

Below, files have the header `card,time,line,toward,stop` and the walk is 400 m, unless it says
otherwise. `␣` stands for a no-break space (U+00A0), which cells copied from a web page often have.

### Bugs

**1. A no-break space in a card, or in the `date` heading, gives wrong exits with no warning.**
The line cell is trimmed of these, and each file below is handled rightly with a plain space.

    ␣,07:00,3,Dunes,Highfield
    ␣,07:19,1,Larkhill,Old Market
    ␣,17:03,1,Westgate,Hospital

- Right: it's refused, with "Row 2: the card is blank", since nothing ties these taps to one rider.
- Seen: it opens as 3 = 2 + 1. All the blank cards are one rider with no name, and Highfield ↔
  Hospital is ranked as a missing link.

Likewise `a,07:00,3,Dunes,Highfield` and `a␣,17:00,3,Highfield,Old Market` should be one card, and
2 = 2 + 0. The page has 2 = 0 + 2, with two cards that both read "a" and weren't "tapped again".

And under the header `date␣,card,time,line,toward,stop`, those two taps of card `a`, dated
2027-01-04 and 2027-01-08, should be refused by row 3. They open as one day, 2 = 2 + 0, so Monday's
exit comes from Friday's boarding.

**2. The download of a 5.3 MB file can't be opened again.**
- Input: the first made-up day's taps, repeated on fresh cards up to 5,300,000 bytes, with cards
  numbered `0000000`, `0000001` and so on. Open it, press Download, and open that.
- Right: it opens, since README.md gives this limit only for "a file over about 6.5 MB". Or else
  README.md gives the true size.
- Seen: the download is 10,311,436 bytes, and is refused with "It's over 10 MB." With the cards
  `c000000` and so on, it's 7,828,858 bytes, and opens.

### For the owner to decide

These follow the rules as they're written, but could mislead a planner. The likeliest to matter
come first.

1. **An export of one calendar day has last night's rides taken as tonight's.** With a `date` of
   2027-01-04 on both, `a,00:30,3,Highfield,Library` and `a,07:00,3,Dunes,Highfield` open as
   2 = 2 + 0. The 07:00 ride ends at Library, because the card "next boards" there at 00:30, which
   was earlier. A date four days later on the 00:30 row is accepted too.
2. **The page says things about a train rider that the file contradicts.** For
   `b,07:00,3,Dunes,Highfield` and `b,07:20,Rail,,Old Market`, it says "The card wasn't tapped
   again". With `b,17:00,3,Highfield,Dunes` added, the 07:00 ride is inferred to end at Dunes at
   07:23, after the card was on the train. The page doesn't say which cards had taps left out.
3. **A shared card's taps can fall on both sides of a minute.** Take `a,07:00:58,3,Dunes,Highfield`,
   the same at 07:01:02, and two taps home from Old Market at 17:00. That's 4 = 3 + 1, and the first
   rider's reason is "The bus heads away".
4. **A mistyped line can go unnamed.** `a,17:00,33,Highfield,Old Market`, in a file with two taps
   each on Rail, S1 and S2, shows only as "1 more line", and card a's morning ride loses its exit.
5. **A date column by another name is ignored.** With `service_date`, taps from 2027-01-04 and
   2027-01-08 open as one day, with no word.
6. **Two stray quotes can hide rows,** now that another line's stop may be anything. The rows
   between `r,07:10,Rail,,"Alder Bay` and `r,18:05,Rail,,Gate 2"` are one cell, as CSV has it. Five
   rows of taps opened as 1 in the ledger and 1 left out.
7. **One inferred ride can be a whole crowd's pattern.** Sixty one-way taps at
   `07:00,3,Dunes,Highfield`, and one card that rides from there to Dunes at noon, make the 07:00
   likely packed for all its 23 minutes. The page doesn't show how few rides that rests on.
8. **A quick errand can hide a missing link, or make one.** Highfield to Central by lines 3 and 1,
   and home 25 minutes later by 2, 5 and 3, ends journeys at Elm Cross and Highfield, and ranks
   nothing. With a walk of 1,000 m, Tannery to Central by line 1, and back by 2 and 5, ranks
   Schoolhouse ↔ Tannery.
9. **A ride and its bus can disagree on the time.** `a,07:07,3,Dunes,Highfield` is on the 07:00,
   whose run reaches Old Market at 07:11. If the card boards there at 07:15, the page says "Nobody
   on this bus could have got there by then", since a ride is timed from its tap.

The limits on the order of rows within a minute, and on the two "04:00" buses, are as README.md
gives them, and the owner has already settled both.
