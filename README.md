# Where Riders Got Off

Bus riders tap a card when they board, and leave no record when they get off. This page helps a
transit planner see where they went. It takes a day of anonymous taps in Alder Bay, a made-up town
with seven lines, and infers each exit from where that card next boarded. From those exits it shows
whole journeys, crowded buses, and the busiest journeys that have no direct bus. It runs in the
browser, with no server.

## Try it

The page is written in Stet, whose pages are experimental, and has only been tried in Chromium.
These commands need Node 22.15 or later, and the tests need Chromium.

    stet run --watch    # serves it at http://127.0.0.1:8080
    stet test
    stet prove
    stet release        # writes the site to site/dist

It starts with a made-up day, and **New day** makes up another. To use taps of your own, save these
as taps.csv, and choose **Open taps**.

    card,time,line,toward,stop
    ann,07:00,3,Dunes,Highfield
    ann,07:19,1,Larkhill,Old Market
    ann,17:03,1,Westgate,Hospital
    ann,17:27,3,Highfield,Old Market
    di,08:00,3,Dunes,Highfield

The *ledger*, beside the map, accounts for every tap.

    5 taps = 4 inferred, 80% + 1 unknown, 20%

**Download** saves each tap with its exit, as rides.csv.

    card,time,line,toward,stop,exit_stop,exit_time,why_unknown
    ann,07:00,3,Dunes,Highfield,Old Market,07:11,
    ann,07:19,1,Larkhill,Old Market,Hospital,07:37,
    ann,17:03,1,Westgate,Hospital,Old Market,17:21,
    ann,17:27,3,Highfield,Old Market,Highfield,17:38,
    di,08:00,3,Dunes,Highfield,,,only_tap

Ann's first three rides end where she next boards, and her last ends where her day began. Di tapped
only once, so her exit stays unknown. Ann had to change buses both ways, so **Missing links** ranks
Highfield ↔ Hospital, with 2 journeys, and draws the way round.

Click a stop, a line or an hour, or one of each, and **Riders** shows where those journeys end,
where they change buses, and the load along the line. **Follow a card** explains each guess in one
card's day. **Crowded buses** lists the buses whose riders likely stand, and **Play the day** moves
the buses over the map with their loads.

## What's proved, and what's only tested

The proofs are in site/src/rules, and hold for any taps and any longest walk. The rules that they
keep are in the next section.

- **Exits** are proved to be the best believable ones, and a ride to be unknown only when it has
  none, with the right reason. The ledger, its reasons and its hours are proved to add up to the
  taps. Putting a card's boardings in order of time is only tested, and so is counting each reason
  under its own name.
- **Journeys** are proved to be joined, picked, counted and ranked by their rules.
- **Loads** are proved to follow their rules, both "at least" and likely, in each bus's run, the
  chart and the rows of crowded buses. So are the counts behind the map's line widths, the limits on
  a likely load, and that its riders add up. The likely share from the picked stop, the totals above
  the crowded buses, the rows of the download of loads, and which count a moving bus shows are only
  tested. So is that an estimate changes nothing but the loads.
- **Files** are mostly only tested. Three steps of opening one are each proved alone: reading skips
  no row that the CSV reader finds, every row that's read is kept in order unless none is on the
  town's lines, and the note's counts are right for those rows. So it's tested, and not proved, that
  a whole file loses no row, gets the right note, and gives the same answers with seconds or spaces.
  Its size and each of its rows are checked as it's opened.
- **The page itself** is only tested. That covers what a click picks, which line is charted, how
  many rows show, the playback, the words, the drawings and the downloads, and that each follows the
  walk and the selection. The tests read them back, mostly for days of 14 and 61 taps that were
  worked out by hand. They also check that the page fits twelve widths, with a touch screen or
  without.

The town's timetables and distances, the made-up taps, and which of two equals comes first are only
tested too. Slow models check exits and journeys with shared cards and with other lines, the likely
loads, and the note on other lines.

The proofs are about calls that return, so they don't rule out a panic. They end at the rules'
functions, and don't say that the page passes those the right taps, walk or selection. The claims
write out the 150 m, the 400 m, the 30 minutes, the five rides, the 32, the 48 and the three lines,
so a slip in one of those constants is refused. The compiler also refuses Stet code that would use
the browser's storage, make a request or link to an address (package.stet).

Nothing proves that a guess is true, or that an estimate is near the truth. Made-up taps have known
exits, so the page says how many of its guesses are right. On the first made-up day, with a walk of
400 m, 88% of exits are inferred and 96% of those are right, and 21 buses are likely packed where 16
are sure to be. Those figures come from made-up habits, and say nothing about a real town.

## The rules

### These must always hold

- An inferred exit is later on the same route, and within the longest walk of the card's next
  boarding on any line, or of the day's first stop for its last boarding.
- A ride with no believable exit stays visibly unknown. An estimate never becomes an exit, and the
  ledger, journeys, ranking, line widths and download of taps don't use one.
- Every tap on the town's lines is one ride, and inferred and unknown rides add up exactly to those
  taps.
- No row is dropped unseen. With nothing picked, the ledger's taps and the taps left out add up
  exactly to the file's rows of taps.
- On every bus at every stop, the likely load is no less than the "at least" load, and no more than
  that plus those who are maybe aboard.
- On every bus, the riders likely off are never negative, and add up exactly to the riders on. The
  chart, the list, the moving buses and the download agree on its loads.
- Seconds change no answer, and nor do spaces around a cell or a heading.

### Exits

- A day runs from 04:00 to 04:00, so a ride at 00:30 is the evening's last. Each tap is counted in
  its own hour.
- Taps with the same card, minute, line, direction and stop are one *boarding*, wherever they are in
  the file, and all of its riders have the same exit.
- A walk is a straight line, even across the river. **Longest walk** is 400 m at first, and can be 0
  to 1,000 m. A longer walk never takes an exit away.
- To be believable, an exit must also be nearer to the next boarding, or the day's first stop, than
  where the ride began. It must leave time to make a next boarding at a jog, of 150 m a minute. Of
  the believable stops, the exit is the one that leaves the shortest walk.
- A ride is timed from its tap, by the timetable's minutes between stops. It never ends before it
  began, or after a later minute in which its card taps again, on any line.
- A ride is unknown only when no stop is believable. It has one reason, the first of these that's
  true.

| Reason | What it means |
|-|-|
| `only_tap` | The card has no other boarding on any line, however many rode. |
| `other_line` | The boarding that it needs isn't at one of the town's stops. |
| `no_closer` | No later stop is nearer to that boarding. |
| `too_far` | No later stop is within a walk of it. |
| `too_soon` | The bus gets there too late. |

### Journeys and missing links

- Every ride is in exactly one journey, which runs from its first tap to its last exit. It never
  mixes cards or goes on past an unknown exit, and has no destination if its last exit is unknown.
- A *transfer* joins a ride to the card's next boarding, if that's on another of the town's lines
  within 30 minutes of the exit. The very minute of the exit counts, if there's no walk. No transfer
  spans a boarding on any line. A ride that ends within 400 m of where the journey began is the way
  home from an errand, and starts a new journey.
- On a shared card, a boarding's first rider goes on as the next boarding's first, the second as the
  second, and so on. Riders left over end or begin a journey there.
- A selection picks the taps at its stop, on its line and in its hour, and the whole of each journey
  that has one of them. So more journeys than taps can be unknown.
- Each destination counts the journeys that end there, and each transfer the times that it's made.
  Both lists add up, with the unknown journeys among the destinations. They have no row twice, and
  the busiest first.
- Two stops are a *missing link* when a journey runs between them, and no one line passes within
  400 m of both, whatever the longest walk is. So a journey on one bus is never ranked.
- The ranking shows the 12 busiest links, with all of their journeys in both directions. A row gives
  the way that's taken most often, and the median minutes.

### Loads

- A tap belongs to the nearest bus in the timetable. Riders stand when there are over 32 of them,
  and a bus is packed with over 48.
- A bus's *"at least" load* on leaving a stop is everyone who tapped there, and the earlier riders
  whose inferred exit is further on. Earlier riders whose exit is unknown are *maybe aboard* to the
  route's end, and are drawn hatched. Nobody is counted twice, and a tap at a route's last stop
  loads nothing.
- Its *likely load* adds an estimate of the unknown riders from each earlier stop. Their *pattern*
  is the inferred rides that board that line and direction at that stop, on buses that leave it in
  the same hour. If those are fewer than five, it's the whole day's.
- Whatever share of the pattern rides on past a stop, that share of the bus's unknown riders likely
  does, rounded to a whole rider, halves up. With no pattern at all, they likely ride one stop. A
  likely load follows the longest walk, and never the selection.
- For loads, an hour means the buses that leave each stop in it, whenever their riders tapped. One
  that leaves just outside the day's 24 hours counts in the first or the last of them. The timeline
  and the playback take in every hour that has a rider.
- The chart adds up the buses that leave each stop in the picked hour, with the share from the
  picked stop, and names the line's fullest bus in either direction.
- The chart starts on the line on offer with the most selected taps. If there are none, it's the one
  with the most riders surely aboard, summed over its stops both ways. Ties go to the lowest number.
- The switch starts on **At least**. On **Likely**, the chart and the moving buses use likely loads,
  and estimated riders are no longer maybe aboard. It changes nothing else, not even which line is
  charted. The map's line widths count the inferred riders alone.

### Crowded buses

- A bus is crowded if its likely load passes 32. The highest comes first, then the earlier departure
  in the day, the lower line, and the chart's left direction. The list shows 12 until the rest are
  asked for.
- A picked line keeps its buses. A picked stop or hour keeps only the stretches that leave that stop
  or in that hour, and a row's figures and the counts above the list come from those alone.
- No bus is chosen at first. Choosing one opens its *run*, which is its figures stop by stop, under
  its row, and marks the map where its riders likely stand. The run shows for as long as that row
  does, and choosing it again closes it.
- **Download loads** saves the run of every bus that's ridden. That file, a chosen run, its marks
  and the count of riders with no pattern aren't narrowed by what's picked, and leave out taps at a
  route's last stop.

### Files

- A file is CSV, with at least the example's five columns.
- A time may end in a colon and two digits of seconds, from 00 to 59. They're dropped, never
  rounded, and the page and its downloads show minutes.
- Spaces at either end of a cell or a heading are dropped, inside its quotes or outside. That's
  every kind, such as tabs, no-break spaces and those with no width. A line of nothing but spaces is
  blank, and is skipped.
- If a file has a `date` column, its taps from 04:00 to 23:59 must share one date, and those after
  midnight must share one, which may be another. Otherwise it's refused, by the first row that
  differs. A file with no such column is taken to be one day.
- One bad row refuses all of a file. The notice gives its number in the file, counting rows on other
  lines too. The page quotes at most 40 characters of any cell or line's name.
- Of several files that are dropped together, only the first is read, and the page says so. New day,
  or a second file, wins over a file that's still being read.

### Other lines

- A row is on an *other line*, such as the train, if its line isn't blank and isn't one of the
  seven. `03` and `+3` are line 3, but `3A` and `3.0` aren't. Names are compared whole, so `Rail`
  and `rail` are two lines.
- Such a row is left out of the ledger, the hours, the journeys, the loads and both downloads. Its
  card, time and any date are checked as on every row, and its `toward` and `stop` may be anything,
  or blank. A file with only such rows is refused.
- It's still a boarding of its card, ordered like the others. If its stop is one of the town's,
  matched as on any row, it serves as the next boarding or the day's first stop, under the usual
  tests. Either way, the ride's explanation names the line.
- Equal rows on another line are one boarding, whatever the case of their `toward` and `stop`.
- A note by the ledger says how many taps were left out, whatever is picked. It names the three
  commonest of those lines with their counts, commonest first, and says how many more lines there
  are. Ties go to the line that's first in the file.

### The page

- The page keeps nothing and sends nothing anywhere, so a reload starts over.
- Spaces at either end of what's typed into Find a stop don't matter.
- The page fits a window from 320 px up, whatever is picked, with no control or figure cut off.
- The legend covers no stop or name on the unzoomed map. On a zoomed map, a stop that the keyboard
  reaches comes into view.

## Limits

- **A likely load assumes that unknown riders travel like the others.** Where they don't, as when a
  crowd goes one way to a match, it can be too high or too low. A pattern can rest on one ride, and
  "at least" trusts the inferred exits.
- **An errand's 400 m doesn't grow with the longest walk.** With a longer walk, a ride home can end
  further off than that, and the round trip can then be ranked as a missing link. And if the way
  home takes two buses, the first joins the way out.
- **No allowance is made for a bus that beats its timetable,** or for a rider who's faster than the
  jog, which is twice the made-up riders' pace.
- **A late bus can be split in two, or merged with another,** since a tap goes to the nearest bus.
- **Within a minute, the file's order decides.** A card's boardings in one minute are taken in the
  order of their first rows, so reordering those rows can change its exits.
- **A stand-in card, such as `cash`, is followed as one rider.** A shared card's taps in different
  minutes are separate boardings.
- **Taps before 04:00 are the day's last,** even in an export of one calendar day.
- **Dates are only compared as text,** and only in a column called `date`. Nothing checks that
  they're real dates, or that the second follows the first.
- **Two buses can both read "04:00",** one at each end of the day. Each has its own rows, in the
  day's order, in the list of crowded buses and the download of loads, but nothing else marks which
  is which.
- **No cell can have a line break in it,** in any column or heading, since two stray quotes would
  hide the rows between them. The file is refused by the row where that cell begins.
- **A file can be up to 10 MB.** A download of taps can be about twice the file's size, so it can be
  too large to open again.
- **A download of taps lacks the other lines,** so it can give other exits when it's opened again.
- **Bars don't show in high contrast.**

## The code

| In site/src | What's there |
|-|-|
| city/ | The stops, lines and timetables |
| rules/ | All of the rules, with no vars or views |
| rules/: taps, day, exits, tally | Boardings, their exits, and the ledger's counts |
| rules/: journeys, selection, flows, gaps | Journeys, what's picked, destinations, transfers and missing links |
| rules/: buses, capacity, runs, fleet | A tap's bus, the limits of crowding, each bus's run, and where it is at a moment |
| rules/: patterns, likely, crowded | The estimates, and the list of crowded buses |
| rules/: loads, likely_chart, traffic | The chart's two loads, and the map's line widths |
| rules/: spaces, quoting | Trimming text, and quoting it on the page |
| rules/files/ | Reading taps, which starts in tap_file, and writing the two downloads |
| rules/proofs/ | The lemmas that are only steps toward a claim |
| sample/ | The made-up townspeople, and their taps |
| source, dashboard, ranking, crowds, following, playback | The page's state |
| map/, panels/ and the rest | Its views, and their words |

A module's tests are in the .tests file beside it, including those that open the page to try one of
its rules. Their shared helpers are in rules/helpers.tests and page_helpers.tests.

The page uses Stet's look, data table, zoomable, tabs, combobox, dialog, toasts, tooltips, uploads
and icons. The lists of destinations and transfers and the load are bar charts, so they aren't data
tables. It leaves out extra/panes, since the layout becomes one column on a phone,
widgets/range_slider, since the walk needs just one thumb, and widgets/shortcuts, since every
control can be reached with Tab.
