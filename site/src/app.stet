// The page's layout.
import uploads
import widgets/toasts
import ./map/map { TownMap }
import ./masthead { Masthead }

view Page() {
  <uploads.DropZone class="app" on.files={masthead.open_first(value)}>
    <Masthead/>
    <main>
      <div class="stage"><TownMap/></div>
      <div class="findings"></div>
    </main>
    <toasts.ToastList/>
  </uploads.DropZone>
}
