// The button that pairs the two on the light table, and the odds for their nymphs.
import icons { Icon }
import ../rules/damselfly { Damselfly }
import ../rules/odds { forecast, outcomes }
import ../rules/traits { traits }
import ../studio

pub view Pairing(mother: Damselfly, father: Damselfly) {
  <div class="pairing">
    <button class="primary" on.click={studio.pair()}>
      <Icon name={icons.heart}/>"Pair these two"
    </button>
    <p>
      if studio.recipe is some(recipe) {
        {forecast(mother.genome, father.genome, recipe)}
      } else {
        "Their nymphs will hatch in the pond."
      }
    </p>
  </div>
}

pub view Odds(mother: Damselfly, father: Damselfly) {
  <section aria-label="The odds">
    <header class="heading">
      <h2>"What their nymphs may show"</h2>
    </header>
    <dl>
      for i, it in traits key i {
        wanted = studio.recipe.map(recipe => it.shown_by(recipe))
        <div>
          <dt>"{it.wing.label} {it.aspect.name}"</dt>
          for outcome in outcomes(it, mother.genome, father.genome) {
            <dd class.wanted={wanted == outcome.shown} style.flex-grow="{outcome.percent}">
              "{outcome.shown} {outcome.percent}%"
            </dd>
          }
        </div>
      }
    </dl>
  </section>
}
