.pairing { display: grid; align-content: center; justify-items: center; gap: 0.5rem; text-align: center }
.pairing button { height: 2.75rem; padding-inline: 1.4rem; font-size: 1rem }
.pairing p { color: var(--muted-foreground); font-size: 0.8rem; text-wrap: balance }

section { display: grid; gap: 0.4rem }
dl { display: grid; grid-template-columns: repeat(3, 1fr); gap: 0.5rem 1rem; margin: 0 }
dl > div { display: flex; flex-wrap: wrap; align-content: start; gap: 2px }
dt { width: 100%; color: var(--muted-foreground); font-size: 0.72rem }

dd {
  flex-basis: 0;
  margin: 0;
  padding: 0.2rem 0.35rem;
  border-radius: 5px;
  background: var(--secondary);
  font-size: 0.75rem;
  text-align: center;
  white-space: nowrap;
}

dd.wanted { background: color-mix(in srgb, var(--right) 30%, transparent) }

@media (max-width: 760px) {
  dl { grid-template-columns: 1fr }
}

/* A line stands in for the bar, and what's wanted is marked as it is on a gene card. */
@media (forced-colors: active) {
  dl > div { column-gap: 6px }
  dd { border-bottom: 2px solid }
  dd.wanted { border: 2px solid Highlight }
}
