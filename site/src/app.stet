// A game about breeding damselflies whose glass wings fold into a picture.
import icons { Icon }
import widgets/dialog
import widgets/tabs
import widgets/toasts
import widgets/tooltips
import ./rules/clutch { lay_eggs }
import ./rules/coaching { next_step }
import ./rules/game { Game }
import ./studio { Room }
import ./views/aim { Aim }
import ./views/board { Board }
import ./views/collector { Collector }
import ./views/field_guide { FieldGuide }
import ./views/gallery { Gallery }
import ./views/light_table { LightTable }
import ./views/pond { Pond }
import ./views/two_taps { TwoTapGuard }
import ./views/visit { Visit }

// Every clutch hatches from eggs whose coins were tossed for it.
claim before Game.pair(_, eggs) {
  any lay_eggs() returned laid { eggs == laid }
}

view Page() {
  var is_guide_open = false

  <TwoTapGuard class="studio">
    <header class="masthead">
      <h1>"Stained Glass Damselflies"</h1>
      <tabs.Tabs
        id="rooms"
        aria-label="Rooms"
        items={Room.all}
        selected={studio.room}
        on.select={studio.enter(value)}
      >
        view label(room) { {room.label} }
      </tabs.Tabs>
      <button class="ghost" aria-label="Field guide" on.click={@is_guide_open = true}>
        <Icon name={icons.book_open}/><span class="wide-only">"Field guide"</span>
      </button>
    </header>
    <div class="wanted-emblems" tabindex="-1">
      <Collector/>
      if studio.aim is some(design) { <Aim design={design}/> }
    </div>
    <main>
      if studio.is_save_unreadable {
        <p class="alert warning" role="alert">
          "Your saved game couldn't be read, so this isn't where you left off. "
          "It will be tried again at your next visit, unless you make a move here."
        </p>
      }
      if next_step(studio.game) is some(step) { <p class="advice" role="status">{step}</p> }
      <tabs.Panel id="rooms" class="room">
        match studio.room {
          :light_table => <LightTable/>
          :pond => <Pond/>
          :gallery => <Gallery/>
          :board => <Board/>
        }
      </tabs.Panel>
    </main>
    if studio.showing is some(showing) { <Visit showing={showing}/> }
    if @is_guide_open { <FieldGuide on.close={@is_guide_open = false}/> }
    <dialog.ConfirmDialog/>
    <toasts.ToastList/>
    <tooltips.Tooltips/>
  </TwoTapGuard>
}
