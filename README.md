# Where Riders Got Off

Bus riders tap a card when they board, and leave no record when they get off. This page takes a
day of anonymous taps in Alder Bay, a made-up town with seven lines, and infers each exit from
where that card next boarded. It runs in the browser, with no server.

- **Click a stop, a line or an hour,** or one of each. **Riders** then shows where those journeys
  end, where they change buses, and the load along the route with its fullest bus.
- **Missing links** ranks the busiest journeys that have no direct bus, and draws the way round.
- **Follow a card** explains each guess in one card's day, and why the unknown rides are unknown.
- **Longest walk** sets how far a rider may have walked. The taps are made up, so the page can
  also say how many of its guesses are right.
- **Play the day** moves the buses over the map, each with its load.
- **New day** makes up other taps. **Download** saves every tap with its exit, and **Open taps**
  reads a CSV file with the columns `card,time,line,toward,stop`, for this town's lines.

It's written in Stet, whose pages are experimental, and has only been tried in Chromium. These
commands need Node 22.15 or later, and the tests need Chromium.

    stet run --watch    # serves it at http://127.0.0.1:8080
    stet test
    stet prove
    stet release        # writes the site to site/dist

## The rules that it keeps

These are proved, in site/src/rules, for any taps and any longest walk.

- An inferred exit is later on the same route, and within the longest walk of the card's next
  boarding. For the last of a card's rides, the day's first stop stands in for that boarding.
- It's also nearer to that stop than where the ride began, and the bus gets there by the time of
  the next boarding. No other stop that passes these tests leaves a shorter walk.
- A ride is unknown exactly when no stop passes them.
- Every tap becomes one ride, and inferred and unknown rides add up exactly to the taps. The counts
  for the four reasons add up to the unknown rides.
- Every ride is in exactly one journey, which never mixes cards or goes on past an unknown exit.
- Each destination's count is the journeys that end there, and with the unknown ones, they add up
  to all the journeys.
- The ranking has every pair of ends that a journey joins and no direct bus does, and no other.
  Each has all of its journeys, and the busiest come first.

The proofs are about calls that return, and take the town's distances and timetables as given.
Those are only tested. So are which taps a selection picks, which reason an unknown ride is given,
what counts as a transfer, where a journey's ends are, the loads, the files, the made-up taps, and
all that's drawn. Page tests read the figures and the drawings back, mostly against a day of 14
taps that was worked out by hand (site/src/helpers.tests).

Nothing proves that a guess is true. On the first made-up day, with a walk of 400 m, 88% of exits
are inferred, and 96% of those are right. Those figures come from the made-up riders' habits, and
say nothing about a real town.

## What the brief left open

- A walk is a straight line, even across the river. It's 400 m at first, and can be 0 to 1,000 m.
- A day runs from 04:00 to 04:00, so a ride at 00:30 is the evening's last.
- Boarding another line within 30 minutes of an inferred exit is a transfer, unless that ride ends
  within 400 m of where the journey began, which makes it the way home from an errand.
- A service is direct if one line passes within 400 m of both ends, whatever the longest walk is.
  The ranking counts the two directions together, and shows the top 12.
- A selection picks taps, and with them the whole of any journey that they're part of. So more
  journeys than taps can be unknown, when it's a later ride that has no exit.
- Loads count inferred rides. An unknown ride is drawn hatched, as maybe aboard to the route's end.
  For the load, an hour picks the buses that leave each stop in it, whenever their riders tapped.
- A tap belongs to the nearest bus in the timetable. A bus has 32 seats, and is packed above 48.
- A file can be up to 10 MB. One bad row refuses all of it, so that no tap is dropped unseen.
  Nothing is saved or sent anywhere, and a reload starts over.

## The code

| In site/src | |
|-|-|
| city/ | The stops, lines and timetables |
| rules/ | Exits, journeys, loads, the ranking and the files, with no vars or views |
| sample/ | The made-up townspeople, and their taps |
| source, dashboard, ranking, following, playback | The page's state |
| map/, panels/ and the rest | Its views |

It uses Stet's look, data table, zoomable, tabs, combobox, dialog, toasts, tooltips, uploads and
icons. The lists of destinations and transfers and the load are bar charts, so they aren't data
tables. It leaves out extra/panes, since the layout becomes one column on a phone,
widgets/range_slider, since the walk needs just one thumb, and widgets/shortcuts, since every
control can be reached with Tab.
