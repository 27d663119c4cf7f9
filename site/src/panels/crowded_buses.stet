// The table of the buses whose riders likely have to stand.
import browser
import fields
import icons { Icon }
import extra/data_table { Query }
import ../badges { LineBadge }
import ../crowds { usual_rows }
import ../dashboard
import ../rules/buses { Bus }
import ../rules/capacity { comfortable_load, crowding, seats }
import ../rules/crowded { count_over_limits }
import ../rules/files/load_file
import ../rules/likely
import ../rules/runs { Run }
import ../rules/taps { clock_time }

pub view CrowdedBuses() {
  live without_pattern = likely.without_pattern(dashboard.likely_runs)

  <section class="crowded">
    <header>
      <h3>"Buses likely over {seats}"</h3>
      <button
        class="ghost small"
        data-tip="Download every bus's run, as CSV, whatever is picked"
        on.click={download()}
      >
        <Icon name={icons.download}/>"Download loads"
      </button>
    </header>
    if crowds.found.is_empty() {
      <p class="counts" role="status">
        if dashboard.selection.is_everything() {
          "No bus is crowded."
        } else {
          "No bus is crowded here."
        }
      </p>
    } else {
      <p class="counts" role="status">
        <Counts label="Likely" highest={crowds.found.map(it => it.likely)}/>
        <Counts label="At least" highest={crowds.found.map(it => it.at_least)}/>
      </p>
    }
    if @without_pattern > 0 {
      <p class="note no-pattern">
        "In the whole day, "
        <b>{@without_pattern.with_noun("rider", "riders")}</b>
        " had no pattern to follow, and likely rode one stop."
      </p>
    }
    if not crowds.found.is_empty() {
      <p class="note hint">
        if dashboard.selection.stop is not none or dashboard.selection.hour is not none {
          "These figures are for the picked stretches alone. "
        }
        "Choose a bus to see its whole run, and where its riders likely stand."
      </p>
      <BusTable/>
    }
    if crowds.found.size > usual_rows {
      <button class="link rest" aria-expanded={crowds.shows_all} on.click={crowds.toggle_rest()}>
        if crowds.shows_all {
          "Show fewer"
        } else {
          "Show {(crowds.found.size - usual_rows).with_noun("more bus", "more buses")}"
        }
      </button>
    }
  </section>
}

fn download() {
  Files.download(File([load_file.write_loads(dashboard.likely_runs)], "loads.csv"))
}

view Counts(label: Str, highest: [Int]) {
  counts = count_over_limits(highest)
  crowded = if counts.crowded == 0 {
    "none is"
  } else {
    counts.crowded.with_noun("bus is", "buses are")
  }

  packed = if counts.packed == 0 { "none is" } else { counts.packed.with_noun("is", "are") }

  <span>
    <b>{label}</b>
    ", {crowded} over {seats} and {packed} over {comfortable_load}. "
  </span>
}

data Listed { id: Text, likely: Int, at_least: Int, minutes: Int }
Listed is fields.Fields

// A clock time wouldn't do, since a day can have a bus at 04:00 at both of its ends.
fn id_of(bus: Bus) -> Text { "{bus.route.index()} {bus.departure}" }

fn name_of(bus: Bus) -> Text {
  "{clock_time(bus.departure)} to {bus.route.terminus().label}"
}

view BusTable() {
  live by_id = Map.of(crowds.shown, it => (id_of(it.bus), it))
  live rows = @by_id.map((id, it) => Listed {
    id,
    likely: it.likely,
    at_least: it.at_least,
    minutes: it.minutes,
  })

  live columns = [
    data_table.column("bus", "Bus", cell_class: "wrap", has_data: false),
    data_table.column("load", "Likely load", cell_class: "wrap", has_data: false),
    data_table.column("at_least", "At least", sortable: false),
    data_table.column("minutes", "Minutes over\u{a0}{seats}", sortable: false),
  ]
  live table =
    data_table.table(@rows, row => row.id, @columns, Query { page_size: max(@rows.size, 1) })

  <data_table.Table table={@table} label="Crowded buses" class="list-of-buses" cards={false}>
    view row(index, row) {
      it = @by_id.get(row.id) else return
      <data_table.TableRow table={@table} index={index} row={row} class="bus-row">
        view cell(listed, field) {
          match field {
            "bus" => <BusButton bus={it.bus}/>
            "load" => <span class="highest">
              <Riders count={it.likely}/>
              <small>" from {it.bus.route.stop_at(it.position).label}"</small>
            </span>
            else => "{@table.cell_text(listed, field)}"
          }
        }
      </data_table.TableRow>
      if crowds.chosen is some(run) and run.bus == it.bus {
        <tr><td class="run" colspan={@columns.size}><RunTable run={run}/></td></tr>
      }
    }
  </data_table.Table>
}

view BusButton(bus: Bus) {
  live is_chosen = crowds.chosen?.bus == bus

  <button
    class="plain row-link bus-name"
    aria-label="Line {bus.route.line.number}, {name_of(bus)}"
    aria-current={@is_chosen}
    aria-expanded={@is_chosen}
    on.click={choose(bus)}
  >
    <LineBadge line={bus.route.line}/>
    <span>{name_of(bus)}</span>
  </button>
}

// A run opens under its row, which may be at the foot of the window, or move as another closes.
action choose(bus: Bus) {
  restart if running

  crowds.toggle_bus(bus)
  await next_draw()
  for part in [".crowded .run", ".crowded [aria-current=true]"] {
    if document.query_selector(part) is some(it) { it.scroll_into_view(block: :nearest) }
  }
}

data RunRow { stop: Text, time: Text, on: Int, likely_off: Int, at_least: Int, likely: Int }
RunRow is fields.Fields

view RunTable(run: Run) {
  live rows = run.visits().map(it => RunRow {
    stop: it.stop.label,
    time: clock_time(it.minute),
    on: it.on,
    likely_off: it.likely_off,
    at_least: it.at_least,
    likely: it.likely,
  })

  live columns = [
    data_table.column("stop", "Stop", sortable: false, cell_class: "wrap"),
    data_table.column("time", "Time", sortable: false),
    data_table.column("on", "On", sortable: false),
    data_table.column("likely_off", "Likely off", sortable: false),
    data_table.column("at_least", "At least", sortable: false),
    data_table.column("likely", "Likely load", sortable: false),
  ]
  live table = data_table.table(@rows, row => row.stop, @columns)

  <data_table.Table
    table={@table}
    label="The run of the {name_of(run.bus)}"
    class="visits"
    cards={false}
  >
    view cell(row, field) {
      if field == "likely" {
        <Riders count={row.likely}/>
      } else {
        "{@table.cell_text(row, field)}"
      }
    }
  </data_table.Table>
  <p class="note">"Both loads are those on leaving the stop."</p>
}

view Riders(count: Int) {
  <b class="riders crowding-{crowding(count).name}">{count.with_commas()}</b>
}
