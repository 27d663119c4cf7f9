# Reviews

## 2027-01-09, of 479bd3b

Two small bugs, and none in the inference, the loads or the ranking.

**Tried,** on the built page in Chromium:
- A separate model of README.md's rules, against the first made-up day and seven random files with
  seconds, other lines, shared cards and taps at both ends of the day. Over four walks and 320
  selections, the ledger, destinations, transfers, both load charts, ranking, crowded buses and both
  downloads all agreed with it.
- Some 60 odd files: other separators and encodings, blank and short rows, a file cut short, one
  pasted after another, odd names and dates. Also the same file twice, an edited one, a download
  opened again, and 60 new days.
- Files of 10 MB, with one card, one minute, one journey or all other lines. Each opened in under
  2 s.
- Every stop by mouse and by name, four sizes of window, a card with 400 rides, and changing the
  taps while the day plays.

Below, files have the header `card,time,line,toward,stop` and the walk is 400 m, unless it says
otherwise. `␣` stands for a no-break space (U+00A0), which cells copied from a web page often have.

### Bugs

**1. A no-break space in a card, or in the `date` heading, gives wrong exits with no warning.**
The line cell is trimmed of these, and each file below is handled rightly with a plain space.

    ␣,07:00,3,Dunes,Highfield
    ␣,07:19,1,Larkhill,Old Market
    ␣,17:03,1,Westgate,Hospital

- Right: it's refused, with "Row 2: the card is blank", since nothing ties these taps to one rider.
- Seen: it opens as 3 = 2 + 1. All the blank cards are one rider with no name, and Highfield ↔
  Hospital is ranked as a missing link.

Likewise `a,07:00,3,Dunes,Highfield` and `a␣,17:00,3,Highfield,Old Market` should be one card, and
2 = 2 + 0. The page has 2 = 0 + 2, with two cards that both read "a" and weren't "tapped again".

And under the header `date␣,card,time,line,toward,stop`, those two taps of card `a`, dated
2027-01-04 and 2027-01-08, should be refused by row 3. They open as one day, 2 = 2 + 0, so Monday's
exit comes from Friday's boarding.

**2. The download of a 5.3 MB file can't be opened again.**
- Input: the first made-up day's taps, repeated on fresh cards up to 5,300,000 bytes, with cards
  numbered `0000000`, `0000001` and so on. Open it, press Download, and open that.
- Right: it opens, since README.md gives this limit only for "a file over about 6.5 MB". Or else
  README.md gives the true size.
- Seen: the download is 10,311,436 bytes, and is refused with "It's over 10 MB." With the cards
  `c000000` and so on, it's 7,828,858 bytes, and opens.

### For the owner to decide

These follow the rules as they're written, but could mislead a planner. The likeliest to matter
come first.

1. **An export of one calendar day has last night's rides taken as tonight's.** With a `date` of
   2027-01-04 on both, `a,00:30,3,Highfield,Library` and `a,07:00,3,Dunes,Highfield` open as
   2 = 2 + 0. The 07:00 ride ends at Library, because the card "next boards" there at 00:30, which
   was earlier. A date four days later on the 00:30 row is accepted too.
2. **The page says things about a train rider that the file contradicts.** For
   `b,07:00,3,Dunes,Highfield` and `b,07:20,Rail,,Old Market`, it says "The card wasn't tapped
   again". With `b,17:00,3,Highfield,Dunes` added, the 07:00 ride is inferred to end at Dunes at
   07:23, after the card was on the train. The page doesn't say which cards had taps left out.
3. **A shared card's taps can fall on both sides of a minute.** Take `a,07:00:58,3,Dunes,Highfield`,
   the same at 07:01:02, and two taps home from Old Market at 17:00. That's 4 = 3 + 1, and the first
   rider's reason is "The bus heads away".
4. **A mistyped line can go unnamed.** `a,17:00,33,Highfield,Old Market`, in a file with two taps
   each on Rail, S1 and S2, shows only as "1 more line", and card a's morning ride loses its exit.
5. **A date column by another name is ignored.** With `service_date`, taps from 2027-01-04 and
   2027-01-08 open as one day, with no word.
6. **Two stray quotes can hide rows,** now that another line's stop may be anything. The rows
   between `r,07:10,Rail,,"Alder Bay` and `r,18:05,Rail,,Gate 2"` are one cell, as CSV has it. Five
   rows of taps opened as 1 in the ledger and 1 left out.
7. **One inferred ride can be a whole crowd's pattern.** Sixty one-way taps at
   `07:00,3,Dunes,Highfield`, and one card that rides from there to Dunes at noon, make the 07:00
   likely packed for all its 23 minutes. The page doesn't show how few rides that rests on.
8. **A quick errand can hide a missing link, or make one.** Highfield to Central by lines 3 and 1,
   and home 25 minutes later by 2, 5 and 3, ends journeys at Elm Cross and Highfield, and ranks
   nothing. With a walk of 1,000 m, Tannery to Central by line 1, and back by 2 and 5, ranks
   Schoolhouse ↔ Tannery.
9. **A ride and its bus can disagree on the time.** `a,07:07,3,Dunes,Highfield` is on the 07:00,
   whose run reaches Old Market at 07:11. If the card boards there at 07:15, the page says "Nobody
   on this bus could have got there by then", since a ride is timed from its tap.

The limits on the order of rows within a minute, and on the two "04:00" buses, are as README.md
gives them, and the owner has already settled both.

## 2027-01-09, a second review, of 25b838e

Two small bugs, both by Find a stop, and no wrong figure. The code is as the review above had it,
so its two bugs are still open.

**Tried,** on the release build in Chromium, where that review didn't look:
- 840 random picks, walks, files and plays in one sitting. At 70 points, the panels and the map
  matched a fresh page that was put straight into the same state.
- The moving buses at 56 moments against the download of loads, and the words for 300 followed cards
  against the download of taps. All agreed.
- The "at least" loads of three made-up days, against where their riders really got off.
- Every stop by touch on six screens, the keyboard's focus, pasting, the file chooser, a drop while
  How it works is open, Back, printing, dark mode and forced colors.
- Working with files of 8 and 9.6 MB: all 1,002 crowded buses listed, the walk moved, and the day
  played. No click that was timed took a second.

Files have the header `card,time,line,toward,stop`, and the walk is 400 m.

### Bugs

**1. Find a stop denies that a stop exists if its name has a space at either end.**
- Input: type `Central ` into Find a stop, with the space that a phone's keyboard adds after a
  suggested word, and press Enter. ` central` does the same.
- Right: Central is offered and picked, as it is without the space. A file's stop cell is trimmed.
- Seen: "No stop has that name.", and nothing is picked.

**2. On a phone, picking a stop pushes Find a stop off the screen.**
- Input: on a touch screen 360 px wide, tap Container Port.
- Right: the page still fits the screen, as it does with nothing picked. README.md says that the
  layout becomes one column on a phone.
- Seen: the page is 398 px wide and scrolls sideways, and a third of the box is cut off. It's too
  wide for 27 of the 49 stops, by up to 48 px for Customs House. At 390 px it's 5 stops, at 320 px
  all of them, and at 412 px none.

### For the owner to decide

These break no written rule. The likeliest to matter come first.

1. **A late bus can hide a packed one, or make one.** This matters more now that real exports open.
   Take 30 cards at `07:04,1,Larkhill,Westgate` and 30 at 07:05, which is one queue for a late bus.
   They become two buses of 30, and "No bus is crowded." At 07:00 and 07:01 they're one bus of 60.
   And 25 at 07:06 with 25 at 07:14 become one packed bus, with "at least 50 riders". README.md
   gives the rule of the nearest bus, but neither its limits nor How it works gives this effect.
2. **A stand-in for a card is followed as one person.** That's `cash`, or long numbers that a
   spreadsheet has rounded to `4.00638E+11`. Three strangers, as `cash,07:00,3,Dunes,Highfield`,
   `cash,07:19,1,Larkhill,Old Market` and `cash,17:03,1,Westgate,Hospital`, open as 3 = 2 + 1 and
   rank Highfield ↔ Hospital. Nothing warns of a card with an impossible day, even with 3,000 taps.
3. **Taps at a route's last stop leave the loads with no word.** Sixty cards at
   `07:00,3,Highfield,Highfield`, as from a reader that still has the last trip's direction, are 60
   in the ledger, but "No bus is crowded." README.md gives the rule, and the page gives no count.
4. **A refusal stays up after the mended file has opened.** Open a.csv with
   `a,noon,3,Dunes,Highfield`, mend it, and open it again within 15 s. The page has its taps, and
   still says "a.csv wasn't opened".
5. **The bar charts are blank in print, and in forced colors,** as in Windows' high contrast. Print
   was tried without background graphics. The figures stay, but the hours have none, and the
   hatching and the marks for standing and packed go.
6. **A touch screen can't show how many are maybe aboard.** The count is only in a bar's tip, such
   as "291 aboard, and up to 255 more", and neither a tap nor a long press brings that up.
7. **"At least" isn't quite a floor,** since it trusts the inferred exits. On the first made-up day
   it's above the true load on 173 of 8,908 stretches. On the three days tried, every bus that it
   put over 32 or 48 really was.
8. **The ledger's shares can add up to 101%.** On the first made-up day, Elm Cross at 09:00 has
   72 = 63 + 9, as 88% and 13%. So do 15 of the 980 pairs of a stop and an hour. The counts are
   exact.
