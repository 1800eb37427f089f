// The controls that change a sketch. They offer only what the wild stock can give.
import icons { Icon }
import ../rules/color_names { name_of }
import ../rules/pattern { Pattern }
import ../rules/pigment { Pigment, appetite }
import ../rules/sketch { Steps, WingSketch }
import ../rules/stock { gives_lean, gives_pattern, gives_tint }
import ../rules/traits { Wing, lean_words }
import ../rules/wings { tint_of }
import ../studio
import ./chip { Chip }
import ./gene_card { Drop }
import ./pattern_sample { PatternSample }

const leans: List<Steps> = [-2, -1, 0, 1, 2]

pub view WingChoices(wing: Wing) {
  live book = studio.game.book
  live side = studio.sketch.side(wing)
  live tints = Pigment.all.filter(it => gives_tint(@book, wing, it))
  live color = tint_of(@side.genes(), studio.sketch.diet)

  fn redraw(changed: WingSketch) { studio.draw(studio.sketch.with_side(wing, changed)) }

  <section class="panel" aria-label="{wing.label} wings">
    <h3>"{wing.label} wings"</h3>
    <div class="choices" role="radiogroup" aria-label="{wing.label} pattern">
      for pattern in Pattern.all.filter(it => gives_pattern(@book, wing, it)) {
        <Choice
          name="pattern-{wing.name}"
          aria-label="{wing.label} pattern: {pattern.name}"
          checked={@side.pattern == pattern}
          on.choose={redraw(WingSketch { ..@side, pattern })}
        >
          <PatternSample pattern={pattern}/>
          {pattern.label}
        </Choice>
      }
    </div>
    <div class="tints">
      <div class="choices" role="radiogroup" aria-label="First {wing.name} tint">
        for pigment in @tints {
          <Choice
            name="first-tint-{wing.name}"
            aria-label="First {wing.name} tint: {pigment.name}"
            checked={@side.first_tint == pigment}
            on.choose={redraw(WingSketch { ..@side, first_tint: pigment })}
          >
            <Drop pigment={pigment}/>
          </Choice>
        }
      </div>
      "+"
      <div class="choices" role="radiogroup" aria-label="Second {wing.name} tint">
        for pigment in @tints {
          <Choice
            name="second-tint-{wing.name}"
            aria-label="Second {wing.name} tint: {pigment.name}"
            checked={@side.second_tint == pigment}
            on.choose={redraw(WingSketch { ..@side, second_tint: pigment })}
          >
            <Drop pigment={pigment}/>
          </Choice>
        }
      </div>
      "="
      <span class="mix">
        <Chip color={@color}/>
        <small>{name_of(@color)}</small>
      </span>
    </div>
    <div class="choices" role="radiogroup" aria-label="{wing.label} lean">
      for steps in leans.filter(it => gives_lean(@book, wing, it)) {
        <Choice
          name="lean-{wing.name}"
          aria-label="{wing.label} lean: {lean_words(steps)}"
          checked={@side.lean_steps == steps}
          on.choose={redraw(WingSketch { ..@side, lean_steps: steps })}
        >
          <span class="tilt" style.rotate="{20 * steps}deg"><Icon name={icons.arrow_up}/></span>
          {lean_words(steps)}
        </Choice>
      }
    </div>
  </section>
}

// A radio button that looks like a tile, with a picture of what it chooses.
view Choice(on.choose, children: view(), ...input) {
  <label class="tile">
    <input type="radio" on.change={on.choose()} .../>
    <span class="sample" aria-hidden="true">children()</span>
  </label>
}

pub view MealChoices() {
  <section class="panel" aria-label="Meals">
    <h3>
      "Meals " <small role="status">"{appetite - studio.sketch.diet.room()} of {appetite}"</small>
    </h3>
    <div class="foods">
      for pigment in Pigment.all { <Helping pigment={pigment}/> }
    </div>
  </section>
}

view Helping(pigment: Pigment) {
  live diet = studio.sketch.diet
  live is_useful = studio.sketch.genome().makes(pigment)

  <div class="helping">
    <button
      class="icon small"
      aria-label="One less {pigment.name} meal"
      disabled={@diet.meals(pigment) == 0}
      on.click={studio.draw(studio.sketch.with_diet(@diet.minus(pigment) else return))}
    >
      <Icon name={icons.minus}/>
    </button>
    <Drop pigment={pigment}/>
    <button
      class="icon small"
      aria-label="One more {pigment.name} meal"
      disabled={@diet.is_full() or not @is_useful}
      on.click={studio.draw(studio.sketch.with_diet(@diet.plus(pigment) else return))}
    >
      <Icon name={icons.plus}/>
    </button>
    <small>
      if @is_useful { "{@diet.meals(pigment)} {pigment.name}" } else { "has no {pigment.name}" }
    </small>
  </div>
}
