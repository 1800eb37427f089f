// A collector looks at a damselfly, and either points out where it misses or is delighted. One
// that's held up to a design gets the same verdict.
import ../rules/collectors { Emblem, regulars }
import ../rules/commissions { commission }
import ../rules/critique { Critique, critique }
import ../rules/damselfly { Damselfly }
import ../rules/designs { Design }
import ../rules/wording { words_of }
import ../studio { Showing }
import ./portrait { Portrait }
import ./tall_dialog { TallDialog }

pub view Visit(showing: Showing) {
  match showing.occasion {
    :collector(number) => <ForCollector fly={showing.fly} number={number}/>
    :design(design) => <ForDesign fly={showing.fly} design={design}/>
  }
}

view ForCollector(fly: Damselfly, number: Size) {
  live request = commission(number)

  <Judgment
    name="The collector's verdict"
    fly={fly}
    emblem={@request.emblem}
    heading={@request.collector}
  >
    <Triumph fly={fly} closing="Meet the next collector">
      <p class="eyebrow">{@request.collector}</p>
      <h2>"“{@request.thanks}”"</h2>
      <p>"{fly.name} stays with you, and a portrait goes up in your gallery."</p>
      <WhoComesNext number={number + 1}/>
    </Triumph>
  </Judgment>
}

view ForDesign(fly: Damselfly, design: Design) {
  <Judgment name="The verdict" fly={fly} emblem={design.emblem()} heading={design.title}>
    <Triumph fly={fly} closing="Carry on">
      <p class="eyebrow">"Your design is lit"</p>
      <h2>{design.title}</h2>
      <p>
        "{fly.name} stays with you, and a portrait goes up among your own windows in the gallery."
      </p>
    </Triumph>
  </Judgment>
}

// The dialog, which shows its children if the damselfly is accepted.
view Judgment(name: Str, fly: Damselfly, emblem: Emblem, heading: Str, children: view()) {
  live opinion = critique(fly, emblem)

  <TallDialog id="visit" class="visit" aria-label={name} on.close={studio.end_showing()}>
    if @opinion.verdict.is_accepted() {
      children()
    } else {
      <Objections fly={fly} emblem={emblem} heading={heading} opinion={@opinion}/>
    }
  </TallDialog>
}

view Objections(fly: Damselfly, emblem: Emblem, heading: Str, opinion: Critique) {
  var shows_marks = true

  <div class="verdict">
    <div class="side-by-side">
      <figure>
        <div class="niche">
          <Portrait genome={emblem.genome} diet={emblem.diet} label="What's wanted" height={640}/>
        </div>
        <figcaption>"The emblem"</figcaption>
      </figure>
      <figure>
        <div class="niche">
          <Portrait
            genome={fly.genome}
            diet={fly.diet}
            label="What's shown"
            height={640}
            marks={if @shows_marks { copy opinion } else { none }}
          />
        </div>
        <figcaption>{fly.name}</figcaption>
      </figure>
    </div>
    <div class="words">
      <p class="eyebrow">{heading}</p>
      <h2>{reaction(opinion.verdict.likeness)}</h2>
      <p class="likeness">
        <meter min="0" max="100" value={opinion.verdict.likeness} aria-label="Likeness"></meter>
        "{opinion.verdict.likeness}% like the emblem"
      </p>
      <ol>
        for i, remark in opinion.remarks key i { <li>{words_of(remark)}</li> }
      </ol>
      <label>
        <input type="checkbox" role="switch" checked={edit @shows_marks}/>
        "Dot the places that miss"
      </label>
      <button class="primary" autofocus on.click={studio.end_showing()}>"Keep breeding"</button>
    </div>
  </div>
}

table reaction(likeness: Int) -> Str {
  0..=49  => "“Lovely, but it isn't my emblem.”"
  50..=79 => "“I can see something of it.”"
  else    => "“Oh, that's close.”"
}

// The damselfly's picture in the sunlight, beside some words and the button that ends the visit.
view Triumph(fly: Damselfly, closing: Str, children: view()) {
  <div class="verdict">
    <div class="niche triumph">
      <Portrait genome={fly.genome} diet={fly.diet} label="What's shown" height={800}/>
    </div>
    <div class="words">
      children()
      <button class="primary" autofocus on.click={studio.end_showing()}>{closing}</button>
    </div>
  </div>
}

view WhoComesNext(number: Size) {
  live next = commission(number)

  if number == regulars.size {
    <p>
      "That's every collector in town. From now on, travelers will come with emblems of their own."
    </p>
  }
  if @next.gift is some(gift) {
    <div class="gift panel">
      <Portrait genome={gift.genome} diet={gift.diet} label="{gift.name}'s picture" height={200}/>
      <p>"The next collector has brought you a wild damselfly, {gift.name}."</p>
    </div>
  }
}
