// The switch between the loads that are sure and those that are likely.
import ../dashboard { Measure }

pub view MeasureSwitch() {
  <div class="measure">
    <span>"Bus loads " <small>"in the chart and on the moving buses"</small></span>
    <div class="segmented" role="group" aria-label="Bus loads">
      for it in Measure.all {
        <button
          class="small"
          aria-pressed={dashboard.measure == it}
          on.click={dashboard.set_measure(it)}
        >
          {it.label}
        </button>
      }
    </div>
  </div>
}
