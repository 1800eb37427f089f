.guide { width: min(42rem, 100vw - 1.5rem); max-width: none }
.guide > * { margin: 0.5rem 0 0 }
.guide > header { display: flex; align-items: center; justify-content: space-between; margin: 0 }
h2 { margin: 0; font-size: 1.5rem }
.guide > h3 { margin-top: 1.1rem; color: var(--primary-text); font-size: 1.1rem }

ul { display: grid; gap: 0.4rem; padding: 0; font-size: 0.78rem; list-style: none }
li { display: grid; justify-items: center; gap: 0.25rem; min-width: 0; margin: 0 }
.patterns { grid-template-columns: repeat(7, 1fr) }
.patterns :global(canvas) { width: min(100%, 4.2rem) }
.tints { grid-template-columns: repeat(6, 1fr) }
.tints :global(.chip) { width: 100%; height: 2rem; border-radius: 8px }
.copies { display: flex; gap: 2px }
