h2 { outline: 0 }
.board { display: grid; grid-template-columns: minmax(0, 1fr) minmax(0, 1fr); align-items: start; gap: 1rem }
.controls { display: grid; grid-template-columns: minmax(0, 1fr); gap: 0.6rem }

/* The picture stays in sight, however far down the choices go. */
.easel { position: sticky; top: 0.75rem; z-index: 2 }

@media (max-width: 760px) {
  .board { grid-template-columns: minmax(0, 1fr) }
  .easel { top: 0; padding-block: 0.25rem; background: var(--background) }
  .easel :global(canvas) { width: auto; max-width: 100%; height: 22vh; object-fit: contain }

  /* A control that gets the focus mustn't be under the picture. */
  .controls :global(:is(input, button)) { scroll-margin-top: calc(22vh + 6rem) }
}
