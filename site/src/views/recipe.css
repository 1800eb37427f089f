.legend { display: flex; flex-wrap: wrap; gap: 0.3rem; font-size: 0.7rem }
.legend span { padding: 0.1rem 0.35rem; border-radius: 6px }
.shown { border: 1px solid var(--right); background: color-mix(in srgb, var(--right) 20%, transparent) }
.carried { border: 1px dashed var(--halfway) }

@media (forced-colors: active) {
  .shown { border: 2px solid Highlight }
}
