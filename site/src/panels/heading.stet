// Says what's selected, and offers other ways to pick a stop or let go of a pick.
import icons { Icon }
import text_search
import widgets/combobox { Combobox }
import ../badges { LineBadge }
import ../city/lines { lines_at }
import ../city/stops { Stop }
import ../dashboard
import ../rules/spaces { trim_spaces }
import ../words { hour_span }

pub view Heading() {
  live selection = dashboard.selection

  <header tabindex="-1">
    <div class="picks">
      if @selection.is_everything() {
        <hgroup>
          <h2>"The whole town, all day"</h2>
          <p>"Click a stop, a line or an hour to look closer."</p>
        </hgroup>
      } else {
        <h2 class="sr-only">"What's selected"</h2>
      }
      if @selection.stop is some(stop) {
        <Pick on.remove={dashboard.toggle_stop(stop)} label="Every stop">
          "Boarding at {stop.label}"
        </Pick>
      }
      if @selection.line is some(line) {
        <Pick on.remove={dashboard.toggle_line(line)} label="Every line">
          <LineBadge line={line}/>
          {line.label}
        </Pick>
      }
      if @selection.hour is some(hour) {
        <Pick on.remove={dashboard.toggle_hour(hour)} label="All day">{hour_span(hour)}</Pick>
      }
    </div>
    <StopFinder/>
  </header>
}

view Pick(label: Str, children: view(), on.remove) {
  <span class="pick">
    children()
    <button class="plain" aria-label={label} data-tip={label} on.click={on.remove()}>
      <Icon name={icons.x}/>
    </button>
  </span>
}

view StopFinder() {
  var typed = ""
  live matches = Stop.all.filter(stop => text_search.contains(stop.label, trim_spaces(@typed)))

  fn pick(stop: Stop) {
    if dashboard.selection.stop != stop { dashboard.toggle_stop(stop) }
    @typed = ""
  }

  <div class="finder">
    <Combobox
      aria-label="Find a stop"
      placeholder="Find a stop"
      mode={:auto_highlight}
      no_options="No stop has that name."
      text={@typed}
      options={@matches}
      on.input={@typed = value}
      on.pick={pick(value)}
    >
      view row(stop) {
        <span class="option">
          <span>{stop.label}</span>
          for line in lines_at(stop) { <LineBadge line={line}/> }
        </span>
      }
    </Combobox>
  </div>
}
