// The question before starting over, which says what will be lost.
import ../rules/game { Game }
import ../rules/starting_over { stranded_designs }
import ../studio
import ./tall_dialog { TallDialog }
import ./two_taps { Answers }

pub view StartOver(seen: Game, on.close) {
  var keeps_designs = not seen.portfolio.designs.is_empty()

  fn accept() {
    studio.start_over(seen, @keeps_designs)
    on.close()
  }

  <TallDialog
    id="start-over"
    class="start-over"
    aria-label="Start over?"
    aria-describedby="losses"
    on.close={on.close()}
  >
    <h2>"Start over?"</h2>
    <div id="losses">
      <p>
        "Your gallery and every damselfly that you've bred or been given will be gone for good."
      </p>
      if not seen.portfolio.designs.is_empty() {
        <label><input type="checkbox" checked={edit @keeps_designs}/>"Keep my designs"</label>
        <div class="fate" role="status">
          if @keeps_designs {
            <KeptDesigns seen={seen}/>
          } else {
            <p>"Your designs will be gone for good too."</p>
          }
        </div>
      }
    </div>
    <Answers accept="Let them all go" on.accept={accept()} on.cancel={on.close()}/>
  </TallDialog>
}

view KeptDesigns(seen: Game) {
  live coming = seen.started_over(true).portfolio.designs.size
  live stranded = stranded_designs(seen)

  if @coming > 0 {
    <p>"{@coming.with_noun("design", "designs")} will come along, unlit."</p>
  }
  if not @stranded.is_empty() {
    <div class="alert warning">
      <p>
        "{@stranded.size.with_noun("design", "designs")} can't be bred from a new game's wild "
        "damselflies, and will be gone for good:"
      </p>
      // A long list scrolls, so the keyboard has to reach it.
      <ul aria-label="Designs that will be lost" tabindex="0">
        for lost in @stranded {
          (design, lacked) = (lost.design, lost.lacked)
          <li>
            "“{design.title}” ({lacked.wing.name} {lacked.aspect.name}: "
            "{lacked.shown_by(design.sketch.genome())})"
          </li>
        }
      </ul>
    </div>
  }
}
