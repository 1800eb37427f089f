.end { margin-inline-start: auto }
.own { display: grid; gap: 1rem; padding-top: 1rem; border-top: 1px solid var(--border) }

ol {
  display: grid;
  grid-template-columns: repeat(auto-fill, minmax(min(12.5rem, 45%), 1fr));
  gap: 1.25rem 1rem;
  margin: 0;
  padding: 0;
  list-style: none;
}

li { display: grid; align-content: start; margin: 0; text-align: center }
.niche { height: min(15rem, 50vw) }
.niche :global(button) { position: absolute; right: 0.3rem; bottom: 0.3rem }
li > :global(button) { justify-self: center }
.unlit { align-items: center; background: #181326; color: #6b5f88; font: 2.5rem var(--font-heading) }
h3 { margin: 0.45rem 0 0.1rem; font-size: 1rem; line-height: 1.2; overflow-wrap: anywhere }
small { color: var(--muted-foreground); font-size: 0.75rem }
