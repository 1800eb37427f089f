.aim { display: grid; align-content: start; gap: 0.55rem; padding: 0.75rem 1rem; border-color: var(--gold) }
header { display: grid; grid-template-columns: 6.5rem minmax(0, 1fr); align-items: center; gap: 0.9rem }
.niche { height: 8.5rem }
.about { display: grid; justify-items: start; gap: 0.4rem }
h2 { margin: 0; font-size: 1.15rem; line-height: 1.2; overflow-wrap: anywhere }

@media (max-width: 1100px) {
  .aim { padding: 0.75rem }
}
