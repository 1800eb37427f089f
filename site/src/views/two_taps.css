/* `Answers` has a footer, and `dialog.confirm` has .confirm-buttons. In both, the last one accepts. */
div :global(dialog :is(footer, .confirm-buttons)) { flex-wrap: nowrap }
.pressed-on-right :global(dialog :is(footer, .confirm-buttons)) { flex-direction: row-reverse; justify-content: space-between }

/* However narrow the window is, that button doesn't reach the middle. */
div :global(dialog :is(footer, .confirm-buttons) > :last-child) {
  max-width: calc(50% - 1rem);
  height: auto;
  padding-inline: min(0.75rem, 2vw);
  white-space: normal;
}
