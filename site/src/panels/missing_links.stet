// The table of the busiest journeys that lack a direct bus.
import fields
import extra/data_table
import ../badges { LineBadge }
import ../city/lines { Line }
import ../city/stops { meters_between }
import ../dashboard
import ../ranking
import ../rules/gaps { Ends, Gap }
import ../rules/journeys { neighborhood_meters }
import ../words { percent }

data Link { rank: Int, ends: Ends, name: Text, lines: List<Line>, minutes: Int, journeys: Int }
Link is fields.Fields

fn name_of(ends: Ends) -> Text { "{ends.first.label} ↔ {ends.second.label}" }

fn link_for(gap: Gap, rank: Int) -> Link {
  Link {
    rank,
    ends: gap.ends,
    name: name_of(gap.ends),
    lines: gap.usual_lines(),
    minutes: gap.typical_minutes(),
    journeys: gap.journeys.size,
  }
}

pub view MissingLinks() {
  live lacking = ranking.gaps_found.sum(gap => gap.journeys.size)
  live known = dashboard.selected_journeys.size - dashboard.destinations.unknown

  <section class="links">
    <h3>"The busiest journeys without a direct bus"</h3>
    if ranking.focused is some(gap) {
      <p class="note summary">
        "Of the {@known.with_noun("journey", "journeys")} whose end is known, {@lacking.with_commas()} "
        "({percent(@lacking, @known)}) have no line that passes within {neighborhood_meters} m of "
        "both ends. The two directions count together."
      </p>
      <Focus gap={gap}/>
      <Ranking/>
    } else {
      <p class="note">
        "There are none here. Each selected journey has a direct bus, or an unknown end."
      </p>
    }
  </section>
}

view Focus(gap: Gap) {
  kilometers = F64(meters_between(gap.ends.first, gap.ends.second)) / 1000.0
  changes = gap.usual_lines().size - 1

  <p class="focus" role="status">
    <b>{name_of(gap.ends)}</b>
    <span>
      "They're {kilometers.to_fixed(1)} km apart, and the trip typically takes "
      "{gap.typical_minutes()} minutes and {changes.with_noun("change", "changes")} of bus."
    </span>
  </p>
}

view Ranking() {
  live links = List.filled_by(ranking.top.size, i => link_for(ranking.top[i], i + 1))
  live columns = [
    data_table.column("rank", "#", sortable: false),
    data_table.column("name", "Between", sortable: false, cell_class: "wrap"),
    data_table.column("usual_way", "Usual way", cell_class: "way", has_data: false),
    data_table.column("minutes", "Minutes"),
    data_table.column("journeys", "Journeys"),
  ]
  live table = data_table.table(@links, link => link.name, @columns, default_sort: "-journeys")

  <data_table.Table table={@table} label="Journeys without a direct bus" cards={false}>
    view cell(link, field) {
      match field {
        "name" => <button
          class="plain row-link"
          aria-current={ranking.focused?.ends == link.ends}
          on.click={ranking.pick(link.ends)}
        >
          {link.name}
        </button>
        "usual_way" => <span class="lines">
          for i, line in link.lines key i { <LineBadge line={line}/> }
        </span>
        else => "{@table.cell_text(link, field)}"
      }
    }
  </data_table.Table>
  if ranking.gaps_found.size > @links.size {
    <p class="note">
      "These are the top {@links.size} of {ranking.gaps_found.size.with_commas()} pairs of stops."
    </p>
  }
}
