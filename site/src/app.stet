import ./rules/wild { founders }
import ./views/specimen { Specimen }

view Page() {
  <main>
    <h1>"Stained Glass Damselflies"</h1>
    <div class="lamp light">
      <Specimen fly={founders[0]} stays_spread={true}/>
      <Specimen fly={founders[1]}/>
    </div>
  </main>
}
