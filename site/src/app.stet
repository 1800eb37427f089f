import widgets/dialog
import widgets/tabs
import widgets/toasts
import widgets/tooltips
import ./studio { Room }
import ./views/collector { Collector }
import ./views/gallery { Gallery }
import ./views/light_table { LightTable }
import ./views/pond { Pond }
import ./views/visit { Visit }

view Page() {
  <div class="studio">
    <header class="masthead">
      <h1>"Stained Glass Damselflies"</h1>
      <tabs.Tabs
        id="rooms"
        aria-label="Rooms"
        items={Room.all}
        selected={studio.room}
        on.select={studio.enter(value)}
      >
        view label(room) { {room.label} }
      </tabs.Tabs>
    </header>
    <Collector/>
    <main>
      <tabs.Panel id="rooms" class="room">
        match studio.room {
          :light_table => <LightTable/>
          :pond => <Pond/>
          :gallery => <Gallery/>
        }
      </tabs.Panel>
    </main>
    if studio.showing is some(showing) { <Visit showing={showing}/> }
    <dialog.ConfirmDialog/>
    <toasts.ToastList/>
    <tooltips.Tooltips/>
  </div>
}
