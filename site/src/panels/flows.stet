// Lists where the selected journeys end, and where they change buses.
import ../badges { LineBadge }
import ../dashboard
import ../words { share }

const usual_rows = 5

pub view Flows() {
  <div class="flows">
    <Destinations/>
    <Transfers/>
  </div>
}

view Destinations() {
  var shows_all = false
  live found = dashboard.destinations
  live shown = if @shows_all { @found.known.size } else { min(usual_rows, @found.known.size) }
  live most = max(@found.unknown, @found.known.first()?.journeys else 0)

  <section class="destinations">
    <h3>
      "Destinations "
      <small>{dashboard.selected_journeys.size.with_noun("journey", "journeys")}</small>
    </h3>
    if dashboard.selected_journeys.is_empty() {
      <p class="note">"Nobody boarded. Try another stop, line or hour."</p>
    } else {
      <ol>
        for it in @found.known[..@shown] {
          <Row count={it.journeys} most={@most} class="ending">{it.stop.label}</Row>
        }
        if @found.known.size > usual_rows {
          <Rest
            shows_all={edit @shows_all}
            label={(@found.known.size - usual_rows).with_noun("more stop", "more stops")}
            count={@found.known[usual_rows..].sum(it => it.journeys)}
          />
        }
        <Row
          count={@found.unknown}
          most={@most}
          class="doubted"
          tabindex="0"
          data-tip="Journeys whose last ride has no believable exit"
        >
          "Unknown"
        </Row>
      </ol>
    }
  </section>
}

view Transfers() {
  var shows_all = false
  live found = dashboard.transfers

  // This list has no row for the unknown, so it has room for one more.
  rows = usual_rows + 1

  <section class="transfers">
    <h3>
      "Transfers "
      <small>{@found.sum(it => it.riders).with_noun("change of bus", "changes of bus")}</small>
    </h3>
    if @found.is_empty() {
      <p class="note">"Nobody is known to have changed buses."</p>
    } else {
      <ol>
        for it in @found.first_items(if @shows_all { @found.size } else { rows }) {
          <Row count={it.riders} most={@found[0].riders}>
            <LineBadge line={it.change.from}/>
            <span class="arrow">"→"</span>
            <LineBadge line={it.change.to}/>
            <span class="at">{it.change.stop.label}</span>
          </Row>
        }
        if @found.size > rows {
          <Rest
            shows_all={edit @shows_all}
            label="{@found.size - rows} more"
            count={@found[rows..].sum(it => it.riders)}
          />
        }
      </ol>
    }
  </section>
}

view Row(count: Int, most: Int, children: view(), ...li) {
  <li ...>
    <span class="fill" style.width="{share(count, most)}%"></span>
    <span class="name">children()</span>
    <b>{count.with_commas()}</b>
  </li>
}

// Stands for the rows that are folded away, so that what's in view still adds up to the total.
view Rest(edit shows_all: Bool, label: Str, count: Int) {
  <li class="rest">
    <button class="link" aria-expanded={@shows_all} on.click={@shows_all = not @shows_all}>
      if @shows_all { "Show fewer" } else { {label} }
    </button>
    if not @shows_all { <b>{count.with_commas()}</b> }
  </li>
}
