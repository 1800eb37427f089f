.genes {
  display: grid;
  grid-template-columns: auto 1fr auto auto;
  align-items: center;
  gap: 3px;
  font-size: 0.78rem;
  font-weight: 400;
  text-align: start;
}

.wing { padding-inline-end: 0.2rem; color: var(--muted-foreground); font-size: 0.7rem }

.gene {
  display: flex;
  align-items: center;
  gap: 0.2rem;
  height: 1.65rem;
  padding: 0 0.3rem;
  border: 1px solid transparent;
  border-radius: 6px;
  background: rgb(255 255 255 / 0.06);
}

.gene b { font-weight: inherit }
.gene b::after { content: " ·"; color: var(--muted-foreground) }
.gene.shown { border-color: var(--right); background: color-mix(in srgb, var(--right) 20%, transparent) }
.gene.carried { border: 1px dashed var(--halfway) }
.masked { color: var(--muted-foreground); font-style: italic }

.drop {
  display: inline-grid;
  flex: none;
  place-items: center;
  width: 1rem;
  height: 1rem;
  border-radius: 50%;
  color: #1b1424;
  font-size: 0.62rem;
  font-weight: 700;
  line-height: 1;
}

.drop.azure { background: var(--azure) }
.drop.rose { background: var(--rose) }
.drop.gold { background: var(--gold) }

.arrow {
  width: 0.55rem;
  height: 0.9rem;
  background: currentColor;
  clip-path: polygon(50% 0, 100% 40%, 62% 40%, 62% 100%, 38% 100%, 38% 40%, 0 40%);
}

.arrow.upright { opacity: 0.55 }
.arrow.left { rotate: -35deg }
.arrow.right { rotate: 35deg }

.pips { display: inline-flex; gap: 3px }
.pips span { width: 8px; height: 8px; border-radius: 50%; background: rgb(255 255 255 / 0.12) }
.pips .shown { background: var(--right) }
.pips .carried { border: 1.5px solid var(--halfway); background: none }

/* A contrast theme paints a transparent border, and leaves only fills of its own colors. */
@media (forced-colors: active) {
  .gene { border-style: none }
  .gene.shown { border: 2px solid Highlight }
  .arrow, .pips span, .pips .shown { background: CanvasText }
  .arrow.upright { opacity: 1 }
  .pips span:not(.shown, .carried) { scale: 0.35 }
}
