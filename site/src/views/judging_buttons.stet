// The buttons that put a damselfly up for a verdict.
import ../rules/damselfly { Damselfly, Id }
import ../studio

pub view ShowButton(id: Id, fly: Damselfly, ...button) {
  <button aria-label="Show {fly.name} to the collector" on.click={studio.show(id)} ...>
    "Show the collector"
  </button>
}

pub view HoldUpButton(id: Id, fly: Damselfly, ...button) {
  <button aria-label="Hold up to your design: {fly.name}" on.click={studio.hold_up(id)} ...>
    "Hold up to your design"
  </button>
}
