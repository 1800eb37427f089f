form { display: grid; grid-template-columns: minmax(0, 1fr) auto; gap: 0.5rem; padding: 0.6rem 0.75rem 0.75rem }
form button { align-self: end }
form .alert { grid-column: 1 / -1; overflow-wrap: anywhere }

.designs { display: grid; gap: 0.5rem; outline: 0 }

ul {
  display: grid;
  grid-template-columns: repeat(auto-fill, minmax(min(17rem, 100%), 1fr));
  gap: 0.5rem;
  margin: 0;
  padding: 0;
  list-style: none;
}

li { display: grid; grid-template: 1fr auto / auto minmax(0, 1fr); align-items: center; gap: 0.3rem 0.6rem; margin: 0; padding: 0.6rem }
li :global(canvas) { height: 6.5rem }
.about { display: grid; justify-items: start; gap: 0.25rem }
h3 { margin: 0; font-size: 1.05rem; line-height: 1.2; overflow-wrap: anywhere }
small { color: var(--muted-foreground); font-size: 0.75rem }
.actions { display: flex; flex-wrap: wrap; justify-content: space-between; grid-column: 1 / -1 }
