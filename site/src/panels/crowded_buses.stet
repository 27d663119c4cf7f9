// The table of the buses whose riders likely have to stand.
import fields
import extra/data_table { Query }
import ../badges { LineBadge }
import ../crowds { usual_rows }
import ../dashboard
import ../rules/crowded { CrowdedBus, count_over_limits }
import ../rules/likely
import ../rules/loads { Bus, comfortable_load, crowding, seats }
import ../rules/taps { clock_time }

pub view CrowdedBuses() {
  live without_pattern = likely.without_pattern(dashboard.likely_runs)

  <section class="crowded">
    <h3>"Buses likely to carry over {seats}"</h3>
    if crowds.found.is_empty() {
      <p class="counts" role="status">
        if dashboard.selection.is_everything() {
          "No bus is crowded."
        } else {
          "No bus is crowded here."
        }
      </p>
    } else {
      <p class="counts" role="status">
        <Counts label="Likely" highest={crowds.found.map(it => it.likely)}/>
        <Counts label="At least" highest={crowds.found.map(it => it.at_least)}/>
      </p>
    }
    if @without_pattern > 0 {
      <p class="note no-pattern">
        "In the whole day, "
        <b>{@without_pattern.with_noun("rider", "riders")}</b>
        " had no pattern to follow, and likely rode one stop."
      </p>
    }
    if not crowds.found.is_empty() { <BusTable/> }
    if crowds.found.size > usual_rows {
      <button class="link rest" aria-expanded={crowds.shows_all} on.click={crowds.toggle_rest()}>
        if crowds.shows_all {
          "Show fewer"
        } else {
          "Show {(crowds.found.size - usual_rows).with_noun("more bus", "more buses")}"
        }
      </button>
    }
  </section>
}

view Counts(label: Str, highest: [Int]) {
  counts = count_over_limits(highest)
  crowded = if counts.crowded == 0 {
    "none is"
  } else {
    counts.crowded.with_noun("bus is", "buses are")
  }

  packed = if counts.packed == 0 { "none is" } else { counts.packed.with_noun("is", "are") }

  <span>
    <b>{label}</b>
    ", {crowded} over {seats} and {packed} over {comfortable_load}. "
  </span>
}

data Listed { id: Text, likely: Int, at_least: Int, minutes: Int }
Listed is fields.Fields

// A clock time wouldn't do, since a day can have a bus at 04:00 at both of its ends.
fn id_of(bus: Bus) -> Text { "{bus.route.index()} {bus.departure}" }

fn name_of(bus: Bus) -> Text {
  "{clock_time(bus.departure)} to {bus.route.terminus().label}"
}

view BusTable() {
  live by_id = Map.of(crowds.shown, it => (id_of(it.bus), it))
  live rows = @by_id.map((id, it) => Listed {
    id,
    likely: it.likely,
    at_least: it.at_least,
    minutes: it.minutes,
  })

  live columns = [
    data_table.column("bus", "Bus", cell_class: "wrap", has_data: false),
    data_table.column("load", "Likely load", cell_class: "wrap", has_data: false),
    data_table.column("at_least", "At least", sortable: false),
    data_table.column("minutes", "Minutes over\u{a0}{seats}", sortable: false),
  ]
  live table =
    data_table.table(@rows, row => row.id, @columns, Query { page_size: max(@rows.size, 1) })

  <data_table.Table table={@table} label="Crowded buses" class="list-of-buses" cards={false}>
    view cell(row, field) {
      it = @by_id.get(row.id) else return
      match field {
        "bus" => <span class="bus-name">
          <LineBadge line={it.bus.route.line}/><span>{name_of(it.bus)}</span>
        </span>
        "load" => <span class="highest">
          <Riders count={it.likely}/>
          <small>" from {it.bus.route.stop_at(it.position).label}"</small>
        </span>
        else => "{@table.cell_text(row, field)}"
      }
    }
  </data_table.Table>
}

view Riders(count: Int) {
  <b class="riders crowding-{crowding(count).name}">{count.with_commas()}</b>
}
