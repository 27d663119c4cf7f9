// The page's layout.
import ./map/map { TownMap }

view Page() {
  <div class="app">
    <header class="masthead">
      <h1>"Where Riders Got Off"</h1>
    </header>
    <main>
      <div class="stage"><TownMap/></div>
      <div class="findings"></div>
    </main>
  </div>
}
