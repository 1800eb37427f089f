section { display: grid; gap: 0.5rem; padding: 0.6rem 0.75rem 0.75rem }
h3 { margin: 0; font-size: 1rem }
small { color: var(--muted-foreground); font: 0.75rem var(--font-sans) }
.choices { display: flex; flex-wrap: wrap; gap: 0.25rem }

/* The radio button itself is unseen, and covers its tile. */
.tile { position: relative; display: block; margin: 0; padding: 0.25rem; border-radius: 9px }
.tile input { position: absolute; inset: 0; z-index: 1; width: 100%; height: 100%; margin: 0; opacity: 0; cursor: pointer }
.tile:has(:checked) { border-color: var(--gold); background: var(--secondary); box-shadow: 0 0 0 1px var(--gold) }
.tile:has(:focus-visible) { outline: 2px solid var(--foreground); outline-offset: 2px }
.sample { display: grid; justify-items: center; gap: 0.1rem; font-size: 0.72rem; font-weight: 400 }
.sample :global(canvas) { height: 3.6rem }
section :global(.drop) { width: 1.4rem; height: 1.4rem; font-size: 0.75rem }
.tilt { display: flex; margin-inline: 0.9rem }

.tints { display: flex; flex-wrap: wrap; align-items: center; gap: 0.3rem }
.mix { display: grid; width: 3.4rem; text-align: center }
.mix :global(.chip) { height: 1.2rem; border-radius: 6px }

.foods { display: grid; grid-template-columns: repeat(3, 1fr); gap: 0.5rem }
.helping { display: grid; grid-template-columns: repeat(3, auto); place-items: center; justify-content: center; gap: 0.2rem }
.helping small { grid-column: 1 / -1 }

@media (forced-colors: active) {
  .tile:has(:checked) { padding: calc(0.25rem - 3px); border: 4px solid Highlight }
}
