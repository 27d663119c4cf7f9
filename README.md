# Where Riders Got Off

Bus riders tap a card when they board, and leave no record when they get off. This page takes a
day of anonymous taps in Alder Bay, a made-up town with seven lines, and infers each exit from
where that card next boarded. It runs in the browser, with no server.

- **Click a stop, a line or an hour,** or one of each. **Riders** then shows where those journeys
  end, where they change buses, and the load along the route with its fullest bus.
- **Missing links** ranks the busiest journeys that have no direct bus, and draws the way round.
- **Follow a card** explains each guess in one card's day, and why the unknown rides are unknown.
- **Crowded buses** lists the buses whose riders likely stand. Choosing one shows its whole run, and
  marks those stretches on the map. **Download loads** saves the run of every bus that's ridden.
- **At least** or **Likely** chooses the loads in the chart and on the moving buses. A likely load
  adds an estimate of the riders whose exits are unknown.
- **Longest walk** sets how far a rider may have walked. The taps are made up, so the page can
  also say how many of its guesses are right.
- **Play the day** moves the buses over the map, each with its load.
- **New day** makes up other taps. **Download** saves every tap with its exit, and **Open taps**
  reads a CSV file with the columns `card,time,line,toward,stop`, as a fare system exports it.

It's written in Stet, whose pages are experimental, and has only been tried in Chromium. These
commands need Node 22.15 or later, and the tests need Chromium.

    stet run --watch    # serves it at http://127.0.0.1:8080
    stet test
    stet prove
    stet release        # writes the site to site/dist

## The rules that it keeps

### Proved

These are proved, in site/src/rules, for any taps and any longest walk.

**Exits**
- Taps with the same card, minute, line, direction and stop are one boarding, wherever they are in
  the file, and all of its riders have the same exit.
- An inferred exit is later on the same route, and within the longest walk of the card's next
  boarding on any line. For the last of a card's boardings, the day's first stop stands in for the
  next. Putting a card's boardings in order of time, which decides the next and the first, is only
  tested.
- No ride's exit comes after a later minute in which its card taps again, on any line.
- The exit is also nearer to that stop than where the ride began, and leaves time to make the next
  boarding at a jog, of 150 m a minute. A ride is timed from its tap, by the timetable's minutes
  between stops. No other stop that passes these tests leaves a shorter walk.
- A ride is unknown exactly when no stop passes them. Its reason is the first of these that's true:
  the card has no other boarding, the one that it needs isn't at one of the town's stops, no later
  stop is nearer, none is within a walk, or the bus is too late.
- A longer walk never takes an exit away, and nobody gets off before they got on.
- Every tap on the town's lines becomes one ride, and inferred and unknown rides add up exactly to
  those taps. The counts for the five reasons add up to the unknown rides, and each of those taps is
  counted in its own hour.

**Journeys and transfers**
- Every ride is in exactly one journey, which never mixes cards or goes on past an unknown exit.
- Two rides are joined exactly when the second is the same rider's on the card's next boarding, and
  is a transfer, as that's defined below. The card has no tap, on any line, in a minute between
  those of the two rides' taps.
- A journey runs from its first tap to its last exit, and has no destination if that's unknown.
- A selection picks just the taps at its stop, on its line and in its hour, and the whole of each
  journey that has one of them.
- Each destination's count is the journeys that end there, and with the unknown ones, they add up
  to all the journeys.
- Each transfer's count is the times that its change of bus is made, and they add up to all the
  changes. Both lists have no row twice, and the busiest first.

**Loads**
- A tap belongs to the nearest bus in the timetable.
- The "at least" load that leaves a stop is everyone who tapped there, and the earlier riders whose
  inferred exit is further on. Earlier riders whose exit is unknown are counted as "maybe aboard".
  Both counts, and the share from the picked stop, cover the buses that leave in the picked hour.
- Everyone who taps, except at a route's last stop, is counted exactly once on their bus as it
  leaves their stop. Nobody is both aboard and maybe aboard on one stretch.
- Each rider who leaves a stop does so in exactly one of the day's 24 hours. That hour is among
  those that are worked out for the timeline and the playback.
- The fullest bus has the riders that it's said to have, where and when it's said to. No bus of that
  line is known to be fuller in that hour, in either direction.
- Riders stand when there are over 32 of them, and a bus is packed with over 48.
- The counts behind the moving buses are each bus's own "at least" load. Those behind the map's line
  widths are the inferred riders alone.

**Likely loads,** as they're defined below
- Each bus that's boarded has one run, which is its figures stop by stop. These are right: the
  riders who tapped, how many of them had no pattern, the "at least" load and the likely load.
- A likely load is no less than the "at least" load, and no more than that plus those who are maybe
  aboard. The riders likely off are never negative, and add up exactly to the riders on.
- On Likely, the chart's total for a stop is the sum of the likely loads of the buses that leave it
  in the picked hour, and its fullest bus there has the highest of them. "Maybe aboard" goes down by
  just the estimated riders, and never below zero.
- The list of crowded buses has just those whose likely load passes 32 on a picked stretch, highest
  first. A row's loads, stop and minutes come from the picked stretches alone.
- The counts behind the moving buses, the chosen run and the download are the runs' own loads.

**The ranking**
- Two stops are ranked exactly when a journey runs between them, and no one line passes within 400 m
  of both. Each pair has all of its journeys, and the busiest come first. A journey on one bus is
  never ranked.
- A row's usual way is one that somebody takes, and no other is taken more often. Its minutes are
  the median.

**Taps on other lines**

Three steps of opening a file are each proved alone. Dropping spaces, refusing line breaks, reading
a row's cells, telling which kind of row it is and at which stop, and passing everything from step
to step are only tested. So it's tested, and not proved, that a whole file loses no row and gets the
right note.
- Reading goes on to the last row that the CSV reader finds, and skips none on the way.
- Every row that was read is kept, in order. Those on the town's lines and those counted as left out
  add up exactly. If there's none on the town's lines, the file is refused.
- Counting the rows left out finds the three commonest lines, or all if there are fewer, with the
  commonest first. Each has its own count, and the number of further lines is exact.

The claims state the 150 m, the 400 m, the 30 minutes, the five rides, the 32, the 48 and the three
lines themselves, so a slip in one of the code's constants is refused. The compiler also refuses
Stet code that would use the browser's storage, make a request or link to an address (package.stet).

### Where the proofs stop

They're about calls that return, so they don't rule out a panic. They take the town's stops, its
timetables and the distance between two stops as given. They end at the rules' functions, and don't
say that the page passes those the right taps, walk or selection, or draws their answers.

### Only tested

- That each reason is counted under its own name, and which of its counts a moving bus shows.
- The distances and timetables, and which of two equals comes first or is named, such as a card's
  two boardings in one minute. A slow model checks shared cards' exits and journeys, and another
  checks those of files with other lines.
- That no kind of space around a cell or a heading changes an answer, and that a file that opens has
  a tap for each line below its headings, blank ones aside, wherever its quotes are.
- The likely share from the picked stop, the totals above the list of crowded buses, and the rows of
  the download of loads. A slow model checks the likely loads too.
- That the switch changes nothing but the chart and the moving buses. Only the inference of exits
  can make a ride, so an estimate can't give one an exit.
- That seconds are dropped, for every second of the day, and that a tie between other lines goes to
  the first in the file, against a slow model.
- Reading and writing files, the made-up taps and the share of guesses that are right.
- That New day, or a second file, wins over a file that's still being read.
- What a click picks, which line is charted, the playback, and following a card, with the words that
  explain it.
- That each panel and the download follow the walk and the selection as they should, that the
  ranking and the list show 12 rows, and all that's drawn. Page tests read the figures and the
  drawings back, mostly against days of 14 and 61 taps that were worked out by hand
  (site/src/helpers.tests).
- That the legend covers no stop or name on the unzoomed map, in 33 sizes of window, and that a stop
  that the keyboard reaches on a zoomed map comes into view.
- That the page fits 320, 360 and 390 px with each stop picked, and that no control or figure is cut
  off in seven widths from 320 px, with a touch screen or without.

The 10 MB limit and each row of a file, with its date, are checked at run time, as it's opened.

Nothing proves that a guess is true. On the first made-up day, with a walk of 400 m, 88% of exits
are inferred, and 96% of those are right. Those figures come from the made-up riders' habits, and
say nothing about a real town. Nor is an estimate proved to be near the truth. That day likely has
21 packed buses, where 16 are sure to be.

## Likely loads

A bus's "at least" load is a floor, since it takes a rider whose exit is unknown only one stop. Its
likely load adds an estimate of those who ride further. **That assumes that unknown riders travel
like the others.** Where they don't, as when a crowd goes one way to a match, it can be too high or
too low.

- Take the riders with unknown exits who boarded one bus at one stop. Their *pattern* is the
  inferred rides that board that line and direction at that stop, on buses that leave it in the same
  hour, as the load chart counts hours. If those are fewer than five, it's the whole day's.
- Whatever share of the pattern rides on past a later stop, that share of these riders likely does,
  rounded to a whole rider, halves up. With no pattern at all, they likely ride one stop.
- A bus's likely load is its "at least" load, plus such riders from each earlier stop. It follows
  the longest walk, and never the selection.
- The switch starts on At least. On Likely, the load chart and the moving buses use likely loads,
  and estimated riders are no longer maybe aboard. It doesn't change which line is charted.
- A bus is crowded if its likely load passes 32, whatever the switch says. The highest comes first,
  then the earlier departure in the day, the lower line, and the chart's left direction. A picked
  line keeps its buses. A picked stop or hour keeps only the stretches that leave that stop or in
  that hour, and a row's figures and the counts above the list come from those alone.
- A chosen bus's run, its marks on the map, the count of riders with no pattern and the download of
  loads aren't narrowed by what's picked. A tap at a route's last stop is in none of them.
- No bus is chosen at first. Its run opens under its row and shows for as long as that row does, and
  choosing it again closes it.

These must always hold:
- On every bus at every stop, the likely load is no less than the "at least" load, and no more than
  that plus those who are maybe aboard.
- On every bus, the riders likely off are never negative, and add up exactly to the riders on. The
  chart, the list, the moving buses and the download agree on its loads.
- An estimate never becomes an exit. Unknown rides stay unknown, and the ledger, journeys, ranking,
  line widths and download of taps don't use it.

## A fare system's file

- **Seconds.** A time may end in a colon and two digits of seconds, from 00 to 59. They're dropped,
  never rounded, so they decide nothing. The page and its downloads show minutes.
- **Spaces.** Those at either end of a cell or a heading are dropped, inside its quotes or outside.
  That's every kind, such as tabs, no-break spaces and those with no width. A line of nothing but
  spaces is a blank line, and is skipped.
- **Other lines.** A row whose line isn't blank, and isn't one of the seven, is left out of the
  ledger, the hours, the journeys, the loads and both downloads. Its card, time and any date are
  checked as on every row, and its `toward` and `stop` may be anything, or blank. A file with only
  such rows is refused.
- Equal rows on another line are one boarding, whatever the case of their `toward` and `stop`.
- Such a row is still a boarding of its card, ordered like the others, and no transfer spans it. If
  its stop is one of the town's, matched as on any row, it serves as the next boarding or the day's
  first stop, under the usual tests. If not, the ride that needs it is unknown, as `other_line`.
  Either way, the ride's explanation names the line. A download lacks these rows, so it can give
  other exits when it's opened again.
- While that file is open, a note by the ledger says how many taps were left out, whatever is
  picked. It names the three commonest of those lines with their counts, and says how many more
  lines there are. Ties go to the line that's first in the file.
- Those names are compared whole, as trimmed text, so `Rail` and `rail` are two lines. The page
  shows a name's first 40 characters at most. `03` and `+3` are line 3, but `3A` and `3.0` aren't.

These must always hold:
- No row is dropped unseen. With nothing picked, the ledger's taps and the taps left out add up
  exactly to the file's rows of taps.
- An inferred exit is later on the same route, and within the longest walk of the card's next
  boarding on any line, or of the day's first stop for its last boarding.
- Seconds change no answer, and nor do spaces around a cell or a heading.

## What the brief left open

- Spaces at either end of what's typed into Find a stop don't matter.
- The page fits a window from 320 px up, whatever is picked, with no control or figure cut off.
- A walk is a straight line, even across the river. It's 400 m at first, and can be 0 to 1,000 m.
- A day runs from 04:00 to 04:00, so a ride at 00:30 is the evening's last.
- On a shared card, a boarding's first rider goes on as the next boarding's first, the second as the
  second, and so on. Riders left over end or begin a journey there. A card with no other boarding on
  any line is unknown, as `only_tap`, however many rode.
- Boarding another of the town's lines within 30 minutes of an inferred exit is a transfer, unless
  that ride ends within 400 m of where the journey began, which makes it the way home from an
  errand. The very minute of the exit counts, if there's no walk.
- A service is direct if one line passes within 400 m of both ends, whatever the longest walk is.
  The ranking counts the two directions together, and shows the top 12.
- A selection picks taps, and with them the whole of any journey that they're part of. So more
  journeys than taps can be unknown, when it's a later ride that has no exit.
- Whoever taps rides at least one stop. So a rider whose exit is unknown is aboard to the next stop,
  and is then drawn hatched, as maybe aboard to the route's end. That's a bus's "at least" load.
  A tap at a route's last stop loads nothing.
- For the load, an hour picks the buses that leave each stop in it, whenever their riders tapped.
  One that leaves just outside the day's 24 hours counts in the first or the last of them.
- The load chart starts on the line on offer with the most selected taps. If there are none, it's
  the one with the most riders surely aboard, summed over its stops both ways. Ties go to the lowest
  number.
- A tap belongs to the nearest bus in the timetable. A bus has 32 seats, and is packed above 48.
- If a file has a `date` column, its taps from 04:00 to 23:59 must share one date, and those after
  midnight must share one, which may be another. Otherwise it's refused, by the first row that
  differs. Dates are compared as trimmed text, and no more is checked: not that they're real dates,
  or that the second follows the first. A file with no such column is taken to be one day.
- One bad row refuses all of a file, so that no tap is dropped unseen. The notice gives its number
  in the file, counting rows on other lines too, and quotes a cell's first 40 characters at most. Of
  several files that are dropped together, only the first is read, and the page says so. Nothing is
  saved or sent anywhere, and a reload starts over.

## Limits

- **An errand ends only within 400 m of its start,** whatever the longest walk is. With a longer
  walk, a ride home can end further off than that, and the round trip can then be ranked as a
  missing link. And if the way home takes two buses, the first joins the way out.
- **Nobody gets to their next bus faster than 150 m a minute,** which is twice the made-up riders'
  pace. No allowance is made for a bus that beats its timetable.
- **Within a minute, the file's order decides.** A card's boardings in one minute are taken in the
  order of their first rows, whatever their seconds, so reordering those rows can change its exits.
- **Two buses can both read "04:00",** one at each end of the day. Each has its own rows, in the
  day's order, in the list of crowded buses and the download of loads, but nothing else marks which
  is which.
- **Taps before 04:00 are the day's last,** even in an export of one calendar day. Only a `date`
  column's dates are checked.
- **A late bus can be split in two, or merged with another,** since a tap goes to the nearest bus.
- **A stand-in card, such as `cash`, is followed as one rider.** A shared card's taps in different
  minutes are separate boardings.
- **A pattern can rest on one ride,** and "at least" trusts the inferred exits.
- **Bars don't show in high contrast.**
- **No cell can have a line break in it,** in any column or heading, since two stray quotes would
  hide the rows between them. The file is refused by the row where that cell begins.
- **A file can be up to 10 MB.** A download of taps has more columns, and can be about twice the
  file's size, so it can be too large to open again.

## The code

| In site/src | |
|-|-|
| city/ | The stops, lines and timetables |
| rules/ | Exits, journeys, loads, estimates, the two rankings and the files, with no vars or views |
| sample/ | The made-up townspeople, and their taps |
| source, dashboard, ranking, crowds, following, playback | The page's state |
| map/, panels/ and the rest | Its views |

It uses Stet's look, data table, zoomable, tabs, combobox, dialog, toasts, tooltips, uploads and
icons. The lists of destinations and transfers and the load are bar charts, so they aren't data
tables. It leaves out extra/panes, since the layout becomes one column on a phone,
widgets/range_slider, since the walk needs just one thumb, and widgets/shortcuts, since every
control can be reached with Tab.
