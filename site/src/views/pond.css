.close-up { display: grid; grid-template-columns: minmax(0, 1fr) minmax(20rem, 40%); gap: 1rem }

.close-up :global(.water) {
  width: 100%;
  height: 100%;
  aspect-ratio: 1.305;
  border-radius: 16px;
  background: linear-gradient(#1d6f6c, #0f4148 55%, #0a2630);
  object-fit: cover;
}

.care { display: flex; flex-direction: column; justify-content: center; gap: 0.7rem; padding: 1rem 1.1rem }
.care header { display: grid; grid-template-columns: 1fr auto; align-items: start; gap: 0.25rem }
.care h2 { outline: 0; font-size: 1.35rem }
.care hgroup p { font-size: 0.8rem }
.care > small, .appetite { text-align: center }
.needs { display: block; color: var(--primary-text) }
.tile .needs { font-size: 0.75rem; font-weight: 400; text-align: start }
small { color: var(--muted-foreground); font-size: 0.72rem }

.onward { display: grid; grid-auto-flow: column; gap: 0.5rem }
.next { min-height: 6.5rem }

.foods { display: grid; grid-template-columns: repeat(3, 1fr); gap: 0.4rem }
.food { display: grid; justify-items: center; gap: 2px; padding: 0.55rem 0.2rem; background: var(--secondary) }
.food:disabled { opacity: 0.5 }
.food :global(.drop) { width: 1.6rem; height: 1.6rem; font-size: 0.85rem }

.mixture { display: grid; grid-template-columns: 1fr auto 1fr auto 1fr; gap: 0.3rem; line-height: 2.4rem }
.swatch { display: grid; gap: 0.2rem; line-height: 1.2; text-align: center }
.swatch :global(.chip) { height: 2.4rem; border-radius: 8px; transition: background-color 0.6s }

.clutch { display: grid; gap: 0.5rem }

ul {
  display: grid;
  grid-template-columns: repeat(auto-fill, minmax(13.8rem, 1fr));
  gap: 0.5rem;
  margin: 0;
  padding: 0;
  list-style: none;
}

li { margin: 0 }
li .tile { display: grid; gap: 0.35rem; width: 100%; height: 100%; padding: 0.5rem 0.45rem; place-content: start stretch }
.title { display: flex; align-items: center; gap: 0.4rem }
.title :global(.pips) { margin-inline-start: auto }

@media (max-width: 760px) {
  .close-up { grid-template-columns: minmax(0, 1fr) }
}

@media (forced-colors: active) {
  .food:disabled { border-color: GrayText; color: GrayText; opacity: 1 }
  li .tile[aria-pressed="true"] { padding: calc(0.5rem - 3px) calc(0.45rem - 3px) }
}
