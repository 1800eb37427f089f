import widgets/tooltips
import ./views/collector { Collector }
import ./views/light_table { LightTable }

view Page() {
  <div class="studio">
    <header class="masthead">
      <h1>"Stained Glass Damselflies"</h1>
    </header>
    <Collector/>
    <main class="room">
      <LightTable/>
    </main>
    <tooltips.Tooltips/>
  </div>
}
