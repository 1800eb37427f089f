@import "stet/look";

@palette { color: #f0b03c }

:root {
  --font-heading: "Iowan Old Style", "Palatino Linotype", Palatino, Georgia, serif;
  --radius: 10px;
  --azure: #4cc3f7;
  --rose: #f77fb9;
  --gold: #ffd04d;
  --right: #6fdba0;
  --halfway: #d9c9a3;
}

:root.dark {
  --background: #130f1e;
  --card: #1d172c;
  --popover: #251e37;
  --border: #372e4d;
  --secondary: #352c4b;
  --muted-foreground: #b0a7c4;
}

body { background: radial-gradient(90rem 40rem at 35% 0, #2b1d3d, transparent) no-repeat var(--background) }

h1, h2, h3 { font-family: var(--font-heading); letter-spacing: 0 }
p { margin: 0 }

/* A design's title may be one long word. */
dialog { overflow-wrap: anywhere }

/* The frame: a masthead, one room at a time, and the collector and any aim, always in sight. */
.studio {
  display: grid;
  grid-template: "masthead masthead" auto "room collector" 1fr / minmax(0, 1fr) 18rem;
  align-items: start;
  gap: 0.9rem 1.5rem;
  max-width: 86rem;
  margin: 0 auto;
  padding: 0.75rem 1.5rem 2rem;
}

.masthead { grid-area: masthead; display: flex; flex-wrap: wrap; align-items: center; gap: 0.4rem 2rem }

.masthead h1 {
  background: linear-gradient(90deg, var(--azure), var(--rose) 55%, var(--gold)) text;
  color: transparent;
  margin: 0;
  font-size: 1.65rem;
}

.masthead > button { margin-inline-start: auto }

main { grid-area: room }
main > .alert { margin-bottom: 0.7rem }
.advice { margin-bottom: 0.7rem; padding-inline-start: 0.7rem; border-inline-start: 3px solid var(--gold); color: #ffe9bd }
.room { display: grid; grid-template-columns: minmax(0, 1fr); gap: 1rem; margin: 0; padding: 0 }
.wanted-emblems { grid-area: collector; position: sticky; top: 0.75rem; display: grid; gap: 0.6rem; outline: 0 }

.panel { border: 1px solid var(--border); border-radius: 16px; background: var(--card) }
.heading { display: flex; flex-wrap: wrap; align-items: baseline; gap: 0.25rem 0.75rem }
.heading h2 { margin: 0; font-size: 1.15rem }
.eyebrow { color: var(--primary-text); font-size: 0.72rem; letter-spacing: 0.12em; text-transform: uppercase }

/* A card that's chosen by a click. */
.tile { border: 1px solid var(--border); border-radius: 12px; background: var(--card) }
.tile:hover { background: var(--popover) }
.tile[aria-pressed="true"] { border-color: var(--gold); background: var(--popover); box-shadow: 0 0 0 1px var(--gold) }

/* The glowing surface that damselflies are looked at on. */
.lamp {
  display: grid;
  grid-auto-flow: column;
  grid-auto-columns: minmax(0, 1fr);
  margin: 5px;
  padding: 0.25rem 0.5rem 0.6rem;
  border-radius: 16px;
  color: #2c2233;
  background: radial-gradient(75% 95% at 50% 42%, #fff 45%, #fff6e0 80%, #f8e3b8);
  box-shadow: 0 0 0 4px #3a2a22, 0 0 0 5px #7d5c34, 0 0 70px rgb(255 205 120 / 0.2);
}

/* An arched recess in which a folded picture hangs. */
.niche {
  position: relative;
  display: flex;
  justify-content: center;
  padding: 6% 0 2%;
  border-radius: 50% 50% 10px 10px / 42% 42% 10px 10px;
  background: radial-gradient(60% 55% at 50% 38%, #5a4670, #2a2040 75%, #221a35);
  box-shadow: inset 0 0 0 1px rgb(255 220 160 / 0.2);
}

.niche canvas { height: 100%; filter: drop-shadow(0 0 14px rgb(255 225 170 / 0.35)) }

@media (max-width: 1100px) {
  .studio { grid-template: "masthead" auto "collector" auto "room" auto / minmax(0, 1fr); padding: 0.5rem 0.75rem 2rem }
  .wanted-emblems { position: static; grid-template-columns: repeat(auto-fit, minmax(min(20rem, 100%), 1fr)) }
  .masthead h1 { font-size: 1.4rem }
}

/* This leaves room for the field guide's button beside the four rooms. */
@media (max-width: 480px) {
  .masthead { column-gap: 0.25rem }
}

/* A contrast theme replaces every color but its own, and drops shadows and gradients. */
@media (forced-colors: active) {
  /* A color that's the message stays. */
  .chip, .drop { forced-color-adjust: none }
  .chip, .niche, meter { border: 1px solid CanvasText }

  /* The look would fill a chosen tile, and its small print and marks couldn't be read on that. */
  .tile[aria-pressed="true"] { forced-color-adjust: auto; border: 4px solid Highlight; background: ButtonFace; color: ButtonText }
}
