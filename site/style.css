@import "stet/look";

@palette { color: #f0b03c; gray: warm }

:root {
  --font-heading: "Iowan Old Style", "Palatino Linotype", Palatino, Georgia, serif;
  --radius: 10px;
}

/* The glowing surface that damselflies are looked at on. */
.lamp {
  display: grid;
  grid-auto-flow: column;
  grid-auto-columns: 1fr;
  padding: 0.25rem 0.5rem 0.75rem;
  border-radius: 18px;
  color: #2c2233;
  background: radial-gradient(75% 95% at 50% 42%, #fff 45%, #fff6e0 80%, #f8e3b8);
  box-shadow: 0 0 0 4px #3a2a22, 0 0 0 5px #7d5c34, 0 0 70px rgb(255 205 120 / 0.2);
}
