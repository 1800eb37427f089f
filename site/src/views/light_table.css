.bench { display: grid; grid-template-columns: 1fr 15rem 1fr; gap: 0.75rem 1.5rem }
.label { display: grid; align-content: start; gap: 0.4rem; min-width: 0 }
.label header { display: flex; align-items: center; gap: 0.25rem }
.label footer { display: flex; flex-wrap: wrap; justify-content: space-between; gap: 0.25rem }
.label h2 { flex: 1; margin: 0; font-size: 1.25rem; line-height: 1.15 }
.label p { margin: -0.45rem 0 0; color: var(--muted-foreground); font-size: 0.75rem }

@media (max-width: 1200px) {
  .bench { grid-template-columns: 1fr 1fr }
  .bench :global(.pairing) { grid-column: 1 / -1; order: 1 }
}

@media (max-width: 600px) {
  .bench { grid-template-columns: minmax(0, 1fr) }
}
