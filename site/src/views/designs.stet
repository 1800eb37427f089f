// The form that keeps a sketch, and the designs that have been kept.
import icons { Icon }
import widgets/toasts
import ../rules/designs { Design, Refusal, most_designs }
import ../studio
import ./portrait { Portrait }

pub view KeepForm() {
  var title = ""
  var refusal: Refusal? = none

  fn keep() {
    is_kept = studio.keep(@title) catch why {
      @refusal = why
      return
    }

    if is_kept {
      @title = ""
      toasts.show("It's with your designs now, below the board.", kind: :success)
    }
  }

  // A refusal may no longer be true once any of these has changed.
  task forget_refusal {
    restart on @title, studio.sketch, studio.game

    @refusal = none
  }

  <form class="panel" aria-label="Keep the sketch" on.submit={keep()}>
    <label>"Title" <input autocomplete="off" value={edit @title}/></label>
    <button class="primary">"Keep as a design"</button>
    if @refusal is some(why) { <p class="alert warning" role="alert">{why.words()}</p> }
  </form>
}

pub view Designs() {
  live designs = studio.game.portfolio.designs

  <section class="designs" aria-label="Your designs" tabindex="-1">
    <header class="heading">
      <h2>"Your designs"</h2>
      <p class="muted">
        if @designs.is_empty() {
          "Keep a sketch, and you can breed toward it."
        } else {
          "{@designs.size} of {most_designs}"
        }
      </p>
    </header>
    <ul>
      for design in @designs { <DesignCard design={design}/> }
    </ul>
  </section>
}

view DesignCard(design: Design) {
  live is_aim = studio.aim == design

  <li class="panel">
    <Portrait
      genome={design.sketch.genome()}
      diet={design.sketch.diet}
      label="The design {design.title}"
      height={240}
      is_lazy={true}
    />
    <div class="about">
      <h3>{design.title}</h3>
      <small>"Fed {design.sketch.diet.in_words()}"</small>
      if design.window is some(id) {
        if studio.game.book.get(id) is some(fly) {
          <span class="badge primary">"Lit by {fly.name}"</span>
        }
      } else {
        <button
          class="small"
          class.primary={@is_aim}
          aria-label="Aim at {design.title}"
          aria-pressed={@is_aim}
          on.click={if @is_aim { studio.drop_aim() } else { studio.aim_at(design) }}
        >
          <Icon name={icons.target}/>"Aim"
        </button>
      }
    </div>
    <div class="actions">
      <button
        class="ghost small"
        aria-label="Copy to the board: {design.title}"
        on.click={studio.copy_to_board(design.sketch)}
      >
        "Copy to the board"
      </button>
      <button
        class="ghost small"
        aria-label="Discard {design.title}"
        on.click={studio.discard(design)}
      >
        "Discard"
      </button>
    </div>
  </li>
}
