.collector { display: grid; align-content: start; gap: 0.8rem; padding: 1rem }
.collector > .eyebrow { text-align: center }
.emblem { height: 17rem }
.beside-aim { width: 6.5rem; height: 8.5rem; margin-inline: auto }
.plea { display: grid; gap: 0.4rem; text-align: center }
h2 { font-size: 1.35rem; line-height: 1.2; text-wrap: balance }
blockquote { margin: 0; padding: 0; border: 0; color: inherit; font: italic 0.98rem/1.35 var(--font-heading) }
.recipe { display: grid; gap: 0.55rem; padding-top: 0.8rem; border-top: 1px solid var(--border) }

@media (max-width: 1100px) {
  .collector { grid-template-columns: 6.5rem 1fr; gap: 0.5rem 0.9rem; padding: 0.75rem }
  .collector > .eyebrow { grid-column: 2; text-align: start }
  .emblem { grid-area: 1 / 1 / 3 / 2; height: 8.5rem }
  .plea { text-align: start }
  h2 { font-size: 1.15rem }
  .recipe { grid-column: 1 / -1; padding-top: 0.5rem }
}
