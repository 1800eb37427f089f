// A collector looks at a damselfly, and either points out where it misses or is delighted. One
// that's held up to a design gets the same verdict.
import ../rules/collectors { Commission, Emblem, regulars }
import ../rules/commissions { commission }
import ../rules/critique { Critique, critique }
import ../rules/damselfly { Damselfly, Id }
import ../rules/wording { words_of }
import ../studio { Showing }
import ./portrait { Portrait }
import ./tall_dialog { TallDialog }

pub view ShowButton(id: Id, fly: Damselfly, ...button) {
  <button aria-label="Show {fly.name} to the collector" on.click={studio.show(id)} ...>
    "Show the collector"
  </button>
}

pub view HoldUpButton(id: Id, fly: Damselfly, ...button) {
  <button aria-label="Hold up to your design: {fly.name}" on.click={studio.hold_up(id)} ...>
    "Hold up to your design"
  </button>
}

pub view Visit(showing: Showing) {
  live emblem = match showing.occasion {
    :collector(number) => commission(number).emblem
    :design(design) => design.emblem()
  }

  live heading = match showing.occasion {
    :collector(number) => commission(number).collector
    :design(design) => design.title
  }

  live opinion = critique(showing.fly, @emblem)

  <TallDialog
    id="visit"
    class="visit"
    aria-label={
      if showing.occasion is :design(_) { "The verdict" } else { "The collector's verdict" }
    }
    on.close={studio.end_showing()}
  >
    if not @opinion.verdict.is_accepted() {
      <Refusal fly={showing.fly} emblem={@emblem} heading={@heading} opinion={@opinion}/>
    } else if showing.occasion is :collector(number) {
      <Delight fly={showing.fly} request={commission(number)} number={number}/>
    } else {
      <Lighting fly={showing.fly} title={@heading}/>
    }
  </TallDialog>
}

view Refusal(fly: Damselfly, emblem: Emblem, heading: Str, opinion: Critique) {
  var shows_marks = true

  <div class="verdict">
    <div class="side-by-side">
      <figure>
        <div class="niche">
          <Portrait genome={emblem.genome} diet={emblem.diet} label="What's wanted" height={640}/>
        </div>
        <figcaption>"The emblem"</figcaption>
      </figure>
      <figure>
        <div class="niche">
          <Portrait
            genome={fly.genome}
            diet={fly.diet}
            label="What's shown"
            height={640}
            marks={if @shows_marks { copy opinion } else { none }}
          />
        </div>
        <figcaption>{fly.name}</figcaption>
      </figure>
    </div>
    <div class="words">
      <p class="eyebrow">{heading}</p>
      <h2>{reaction(opinion.verdict.likeness)}</h2>
      <p class="likeness">
        <meter min="0" max="100" value={opinion.verdict.likeness} aria-label="Likeness"></meter>
        "{opinion.verdict.likeness}% like the emblem"
      </p>
      <ol>
        for i, remark in opinion.remarks key i { <li>{words_of(remark)}</li> }
      </ol>
      <label>
        <input type="checkbox" role="switch" checked={edit @shows_marks}/>
        "Dot the places that miss"
      </label>
      <button class="primary" autofocus on.click={studio.end_showing()}>"Keep breeding"</button>
    </div>
  </div>
}

table reaction(likeness: Int) -> Str {
  0..=49  => "“Lovely, but it isn't my emblem.”"
  50..=79 => "“I can see something of it.”"
  else    => "“Oh, that's close.”"
}

view Delight(fly: Damselfly, request: Commission, number: Size) {
  live next = commission(number + 1)

  <div class="verdict">
    <div class="niche triumph">
      <Portrait genome={fly.genome} diet={fly.diet} label="What's shown" height={800}/>
    </div>
    <div class="words">
      <p class="eyebrow">{request.collector}</p>
      <h2>"“{request.thanks}”"</h2>
      <p>"{fly.name} stays with you, and a portrait goes up in your gallery."</p>
      if number + 1 == regulars.size {
        <p>
          "That's every collector in town. From now on, travelers will come with emblems of their own."
        </p>
      }
      if @next.gift is some(gift) {
        <div class="gift panel">
          <Portrait
            genome={gift.genome}
            diet={gift.diet}
            label="{gift.name}'s picture"
            height={200}
          />
          <p>"The next collector has brought you a wild damselfly, {gift.name}."</p>
        </div>
      }
      <button class="primary" autofocus on.click={studio.end_showing()}>
        "Meet the next collector"
      </button>
    </div>
  </div>
}

view Lighting(fly: Damselfly, title: Str) {
  <div class="verdict">
    <div class="niche triumph">
      <Portrait genome={fly.genome} diet={fly.diet} label="What's shown" height={800}/>
    </div>
    <div class="words">
      <p class="eyebrow">"Your design is lit"</p>
      <h2>{title}</h2>
      <p>
        "{fly.name} stays with you, and a portrait goes up among your own windows in the gallery."
      </p>
      <button class="primary" autofocus on.click={studio.end_showing()}>"Carry on"</button>
    </div>
  </div>
}
