// The page's layout.
import uploads
import widgets/toasts
import widgets/tooltips
import ./hours { Timeline }
import ./map/map { TownMap }
import ./masthead { Masthead }
import ./panels/heading { Heading }
import ./panels/ledger { Ledger }
import ./panels/measure { MeasureSwitch }
import ./panels/topics { Topics }
import ./source { BrowserReading, Reading }

with Reading = BrowserReading {}

view Page() {
  <uploads.DropZone class="app" on.files={source.open_first(value)}>
    <Masthead/>
    <main>
      <div class="stage">
        <TownMap/>
        <Timeline/>
      </div>
      <div class="findings">
        <Heading/>
        <Ledger/>
        <MeasureSwitch/>
        <Topics/>
      </div>
    </main>
    <toasts.ToastList/>
    <tooltips.Tooltips/>
  </uploads.DropZone>
}
