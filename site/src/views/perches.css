section { display: grid; grid-template-columns: minmax(0, 1fr); gap: 0.4rem }
.segmented { margin-inline-start: auto }

/* One row that scrolls keeps the light table in sight, however many there are to choose from. */
ul { display: flex; gap: 0.5rem; margin: -2px; padding: 2px 2px 0.4rem; outline: 0; list-style: none; overflow-x: auto }
li { position: relative; flex: none; width: 6.3rem; margin: 0 }
.tile { display: grid; justify-items: center; gap: 1px; width: 100%; padding: 0.5rem 0.2rem }
.tile :global(canvas) { height: 5.6rem }
.tile :global(.pips) { margin-top: 0.2rem }
.release { position: absolute; top: 0; right: 0; color: var(--muted-foreground) }
small { color: var(--muted-foreground); font-size: 0.72rem }

@media (forced-colors: active) {
  .tile[aria-pressed="true"] { padding: calc(0.5rem - 3px) 0 }
}
