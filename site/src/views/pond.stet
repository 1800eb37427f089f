// The pond, where the nymphs of the latest clutch are fed until they emerge.
import icons { Icon }
import ../rules/clutch { Clutch, Nymph }
import ../rules/color_names { name_of }
import ../rules/damselfly { Id }
import ../rules/light { Light }
import ../rules/pigment { Pigment, appetite }
import ../rules/rations { needs_in_words }
import ../rules/wings { tint_of }
import ../studio
import ./chip { Chip }
import ./gene_card { Drop, GeneCard, Pips }
import ./judging_buttons { HoldUpButton, ShowButton }
import ./sketch_button { SketchButton }
import ./specimen { Specimen }
import ./swimmer { Swimmer }

pub view Pond() {
  if studio.game.pond is some(clutch) {
    if clutch.nymphs.get(studio.watched) is some(nymph) {
      <div class="close-up" key={(studio.watched, nymph.genome)}>
        if nymph.adult is some(id) { <Emerged id={id}/> } else { <Feeding nymph={nymph}/> }
      </div>
    }
    <Nymphs clutch={clutch}/>
  } else {
    <div class="empty panel">
      <h2>"The pond is still"</h2>
      <p>"Pair two damselflies at the light table, and their nymphs will hatch here."</p>
      <button class="primary" on.click={studio.enter(:light_table)}>"Go to the light table"</button>
    </div>
  }
}

view Feeding(nymph: Nymph) {
  live front = tint_of(nymph.genome.front, nymph.diet)
  live back = tint_of(nymph.genome.back, nymph.diet)

  <Swimmer nymph={nymph}/>
  <section class="care panel" aria-label="Nymph {studio.watched + 1}">
    <header>
      <hgroup>
        <h2 id="care" tabindex="-1">"Nymph {studio.watched + 1}"</h2>
        <p>"Each meal deepens one pigment in its wings."</p>
      </hgroup>
      <SketchButton name="nymph {studio.watched + 1}" genome={nymph.genome} diet={nymph.diet}/>
    </header>
    <div class="foods">
      for pigment in Pigment.all { <Food nymph={nymph} pigment={pigment}/> }
    </div>
    <p class="appetite" role="status">
      if nymph.diet.is_full() {
        "It's full."
      } else {
        "It has room for {nymph.diet.room().with_noun("more meal", "more meals")}."
      }
      <Needs nymph={nymph}/>
    </p>
    <div class="mixture">
      <Swatch label="Front" color={@front}/>
      "×"
      <Swatch label="Back" color={@back}/>
      "="
      <Swatch label="Overlap" color={@front.through(@back)}/>
    </div>
    <button class="primary" on.click={studio.emerge()}>
      <Icon name={icons.sparkles}/>"Let it emerge"
    </button>
    <small>"An adult's tints are set for life."</small>
  </section>
}

view Needs(nymph: Nymph) {
  if studio.aim is some(design) {
    <span class="needs">{needs_in_words(nymph, design.sketch.diet)}</span>
  }
}

view Food(nymph: Nymph, pigment: Pigment) {
  live is_useful = nymph.genome.makes(pigment)

  <button
    class="plain tile food"
    aria-label="Feed {pigment.food.lower_ascii()}, for {pigment.name}"
    disabled={not nymph.can_eat(pigment)}
    on.click={studio.feed(pigment)}
  >
    <Drop pigment={pigment}/>
    <b>{pigment.food}</b>
    <small>
      if @is_useful { "{nymph.diet.meals(pigment)} eaten" } else { "has no {pigment.name}" }
    </small>
  </button>
}

view Swatch(label: Str, color: Light) {
  <span class="swatch">
    <Chip color={color}/>
    <small>"{label}: {name_of(color)}"</small>
  </span>
}

view Emerged(id: Id) {
  fly = studio.game.book.get(id) else return

  <div class="lamp light"><Specimen fly={fly}/></div>
  <section class="care panel" aria-label={fly.name}>
    <header>
      <hgroup>
        <h2 id="care" tabindex="-1">"{fly.name} has emerged"</h2>
        <p>"{fly.rank()}, raised on {fly.diet.in_words()}."</p>
      </hgroup>
      <SketchButton name={fly.name} genome={fly.genome} diet={fly.diet}/>
    </header>
    <GeneCard genome={fly.genome} recipe={studio.recipe}/>
    <div class="onward">
      if not fly.is_released { <ShowButton id={id} fly={fly}/> }
      <button on.click={studio.enter(:light_table)}>"Go to the light table"</button>
    </div>
    if studio.aim is not none and not fly.is_released { <HoldUpButton id={id} fly={fly}/> }

    // Words go where "Let it emerge" was, so that a double click on that does nothing more.
    <p class="next muted">
      "Raise another nymph from below, or choose a mate for this one at the light table."
    </p>
  </section>
}

view Nymphs(clutch: Clutch) {
  live book = studio.game.book

  <section class="clutch" aria-label="The clutch">
    <header class="heading">
      <h2>
        "The young of {@book[clutch.parents.mother].name} and {@book[clutch.parents.father].name}"
      </h2>
      <p class="muted">"Raise any that you like. The rest swim off at the next pairing."</p>
    </header>
    <ul>
      for place, nymph in clutch.nymphs key place {
        name = nymph.adult.map(id => @book[id].name) else "Nymph {place + 1}"
        <li>
          <button
            class="plain tile"
            aria-pressed={place == studio.watched}
            on.click={studio.watch(place)}
          >
            <span class="title">
              <b>{name}</b>
              if nymph.adult is not none { <small>"emerged"</small> }
              if studio.recipe is some(recipe) { <Pips genome={nymph.genome} recipe={recipe}/> }
            </span>
            <GeneCard genome={nymph.genome} recipe={studio.recipe}/>
            if nymph.adult is none { <Needs nymph={nymph}/> }
          </button>
        </li>
      }
    </ul>
  </section>
}
