// Explains how the page gets its answers, and what a file of taps has to look like.
import widgets/dialog { Dialog }
import ./dashboard
import ./rules/journeys { max_transfer_minutes }
import ./rules/patterns { fewest_rides_in_an_hour }

const example_file = """
  card,time,line,toward,stop
  A1,07:30,2,Lighthouse,Pinecrest
  A1,17:10,2,Pinecrest,Central
  """

pub view Help(on.close) {
  <Dialog class="help" aria-label="How it works" on.close={on.close()}>
    <h2 tabindex="-1" autofocus>"How it works"</h2>
    <Diagram/>
    <p>
      "People mostly board their next bus close to where they left the last one. So a ride's exit "
      "is taken to be the stop on its route that's nearest to the card's next boarding. The day's "
      "last ride is taken to go home, to the stop where the day began."
    </p>
    <h3>"An exit is only believed if it is"</h3>
    <ul>
      <li>"later on the same route,"</li>
      <li>
        "within the longest walk of that next stop, now {dashboard.walk.with_commas()} m in a straight line,"
      </li>
      <li>"nearer to it than the stop where the ride began, and"</li>
      <li>"reached in time to get to the next boarding, at no more than a jog."</li>
    </ul>
    <p>
      "Any other ride stays unknown, and is drawn hatched. Boarding another of the town's lines within "
      "{max_transfer_minutes} minutes of an exit is a transfer, which joins two rides into a journey."
    </p>
    <h3>"Likely loads"</h3>
    <p>
      "A bus's “at least” load takes a rider with an unknown exit only one stop. Its likely load "
      "has such riders follow a pattern: the inferred rides from the same stop, on the same line "
      "and direction, in the same hour. If those are fewer than {fewest_rides_in_an_hour}, it's the "
      "whole day's. Whatever share of the pattern rides on past a stop, that share of these riders "
      "likely does. With no pattern, they likely ride one stop."
    </p>
    <p>
      <b>"This assumes that unknown riders travel like the others."</b>
      " Where they don't, a likely load can be too high or too low. It never gives a ride an exit."
    </p>
    <h3>"Your own taps"</h3>
    <p>
      "Open or drop a CSV file of one day's taps on Alder Bay's lines. Download gives you one to start from."
    </p>
    <pre>{example_file}</pre>
    <p>
      "A time may end in seconds, as in 07:30:59. They're dropped, never rounded, so they decide "
      "nothing. Nor do spaces around a cell. A cell with a line break in it refuses the file."
    </p>
    <p>
      "A row on a line that isn't one of the town's seven, such as the train, is still a boarding "
      "of its card. If its stop is one of the town's, it serves as the next boarding or the day's "
      "first stop. If not, the ride that needs it stays unknown. No transfer spans such a row."
    </p>
    <p>
      "The row itself is left out of every figure and both downloads, and a note under the total "
      "of taps counts such rows. So a download, opened again, can give other exits. The row's card, "
      "time and any date are still checked, but its toward and stop can be anything. A file with "
      "only such rows is refused, and so is one with a bad row, such as one that names no line."
    </p>
    <footer><button class="primary" on.click={on.close()}>"Close"</button></footer>
  </Dialog>
}

view Diagram() {
  <svg
    viewBox="0 0 480 128"
    role="img"
    aria-label="A ride that ends a short walk from where its card next boards"
  >
    <circle class="walkable" cx="330" cy="76" r="50"/>
    <g class="line-ferry">
      <path class="route" d="M 10 40 H 470"/>
      <path class="ride" d="M 60 40 H 312"/>
    </g>
    <path class="ride line-market" d="M 330 76 L 400 122"/>
    <path class="stroll" d="M 312 40 L 330 76"/>
    for x in [60, 144, 228, 312, 410] { <circle class="stop" cx={x} cy="40" r="6"/> }
    <circle class="stop" cx="330" cy="76" r="6"/>
    <text x="60" y="20" text-anchor="middle">"1. Taps on"</text>
    <text x="272" y="90" text-anchor="end">"2. Next taps on here"</text>
    <text x="312" y="20" text-anchor="middle">"3. So got off here"</text>
  </svg>
}
