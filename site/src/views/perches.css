section { display: grid; gap: 0.5rem }

ul {
  display: grid;
  grid-template-columns: repeat(auto-fill, minmax(6.2rem, 1fr));
  gap: 0.5rem;
  margin: 0;
  padding: 0;
  outline: 0;
  list-style: none;
}

li { position: relative; margin: 0 }
.tile { display: grid; justify-items: center; gap: 1px; width: 100%; padding: 0.5rem 0.2rem }
.tile :global(canvas) { height: 5.6rem }
.tile :global(.pips) { margin-top: 0.2rem }
small { color: var(--muted-foreground); font-size: 0.72rem }
