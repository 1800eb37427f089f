.start-over { width: min(27rem, 100vw - 1.5rem) }
#losses, .fate, .alert { display: grid; gap: 0.6rem }
#losses > p, .fate > p { color: var(--muted-foreground) }
ul { max-height: 25vh; margin: 0; overflow-y: auto }
