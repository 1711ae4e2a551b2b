@import "stet/look";

@palette { color: #f0b95a; gray: cool }

:root {
  --font-heading: "Iowan Old Style", "Palatino Linotype", Palatino, Georgia, "Liberation Serif", serif;
  --radius: 10px;
  --lamp: #ffd98a;
  --safe: #9fe6a8;
  --seen: #ff9482;
  --slate: #191d31;
  --line: #2d3350;
}

body {
  min-height: 100dvh;
  background: radial-gradient(120% 70% at 50% 0, #1b2040, #0c0e1b);
}

h1, h2, h3 {
  font-family: var(--font-heading);
  font-weight: 500;
  letter-spacing: 0;
  color: #f6ecd6;
}

/* The page is as wide as it can be while the street and its tray still fit the window's height. */
.app {
  display: grid;
  gap: 12px;
  max-width: clamp(1040px, (100dvh - 200px) * 1.6 + 380px, 1640px);
  margin-inline: auto;
  padding: 12px 18px;
  background: none;
  --background: #12152a;
  --card: var(--slate);
  --popover: var(--slate);
  --secondary: #2b3150;
  --muted: #232843;
  --accent: #2b3150;
  --border: var(--line);
  --muted-foreground: #aab0c8;
}

/* Each screen takes the focus when it opens, so that Tab goes on from there. */
main:focus {
  outline: none;
  scroll-margin-top: 100vh;
}

.play {
  display: grid;
  grid-template-columns: minmax(0, 1fr) 330px;
  gap: 16px;
}

.scenery {
  display: grid;
  gap: 12px;
  align-content: start;
}

.layers {
  display: grid;
  width: 100%;
}

.layers canvas {
  grid-area: 1 / 1;
  width: 100%;
  height: auto;
}

.lamps-out :is(.overlay, .chalk) {
  opacity: 0;
  transition: opacity 1.1s ease-in;
}

.panel {
  display: flex;
  flex-direction: column;
  gap: 10px;
  padding: 14px 16px;
  border: 1px solid var(--line);
  border-radius: var(--radius);
  background: var(--slate);
}

h2 {
  font-size: 1.45rem;
}

.instruction {
  min-height: 3em;
}

.hint {
  font-size: 0.85rem;
}

.app :is(table, thead, tbody, tr, th, td) {
  background: var(--slate);
}

/* Moths */

.tray {
  display: grid;
  grid-template-columns: repeat(12, minmax(0, 1fr));
  gap: 7px;
  margin: 0;
  padding: 0;
  list-style: none;
}

.tray li {
  margin: 0;
}

.tile {
  position: relative;
  display: grid;
  grid-template-columns: minmax(0, 1fr);
  gap: 3px;
  width: 100%;
  color: var(--muted-foreground);
  font-size: 0.78rem;
  text-align: center;
  background: none;
}

/* A name that's wider than its picture spills into the gap on both sides. */
.tray .tile > :last-child {
  justify-self: center;
  white-space: nowrap;
}

.tray .tile:disabled {
  opacity: 1;
}

.tile:enabled:hover,
.tile[aria-pressed="true"] {
  color: var(--lamp);
}

.tile[aria-pressed="true"] .portrait {
  outline: 2px solid var(--lamp);
  outline-offset: 2px;
}

.loupe {
  display: grid;
  gap: 8px;
  margin: 0;
}

.loupe canvas {
  width: 100%;
  height: auto;
  aspect-ratio: 132 / 92;
  object-fit: contain;
  border-radius: 8px;
  background: rgb(228 220 202);
}

.loupe figcaption {
  min-height: 4.3em;
  font-size: 0.9rem;
}

.loupe strong {
  color: var(--lamp);
}

.set-aside {
  width: 100%;
  margin: 0;
  padding: 3px 10px;
  border: 1px solid;
  border-radius: 8px;
  background: var(--slate);
  font-size: 0.875rem;
  line-height: 1.25;
}

.mark-buttons {
  display: grid;
  grid-template-columns: repeat(6, minmax(0, 1fr));
  gap: 4px;
  width: 100%;
}

.mark-buttons button {
  display: grid;
  gap: 0;
  place-content: center;
  min-height: 44px;
  padding: 0;
  line-height: 1.15;
  white-space: nowrap;
}

.mark-buttons small {
  font-size: 0.7rem;
  font-weight: 400;
}

@media (max-width: 900px) {
  .app {
    padding: 10px;
  }

  .play {
    grid-template-columns: minmax(0, 1fr);
    gap: 10px;
  }

  .scenery {
    gap: 8px;
  }

  /* At dusk, these have to fit between the tray and the buttons. */
  h2:has(+ .instruction) {
    font-size: 1.2rem;
  }

  .instruction {
    min-height: 2.6em;
    font-size: 0.875rem;
    line-height: 1.3;
  }

  hgroup:has(.instruction) {
    gap: 0;
    margin-block: -6px;
  }

  .panel:has(.instruction) > .way-forward {
    gap: 6px;
    padding-block: 6px;
  }

  .loupe {
    grid-template-columns: 132px 1fr;
    gap: 12px;
  }
}

/* Beside the panel the tray is at its narrowest here, and its names would run together. */
@media (900px < width < 1024px) {
  .tray .tile {
    font-size: 0.7rem;
  }
}

@media (width < 600px) {
  .tray {
    grid-template-columns: repeat(6, minmax(0, 1fr));
  }
}

/*
In one column, the street gets the height that the masthead, the tray, the instruction, the loupe and
the buttons leave. It gets no narrower than on a phone, so under 800 pixels the loupe may be hidden.
*/
@media (width < 600px) and (height >= 600px) {
  .scenery {
    justify-self: center;
    width: min(100%, max(370px, 100dvh - 430px));
  }
}

@media (600px <= width <= 900px) and (height >= 600px) {
  .scenery > .stage {
    justify-self: center;
    width: min(100%, max(370px, (100dvh - 500px) * 1.6));
  }
}

/* On a short phone, the instruction needs the heading's room and a little of the tray's. */
@media (width < 600px) and (height < 710px) {
  h2:has(+ .instruction) {
    position: absolute;
    clip-path: inset(50%);
  }

  .tray {
    justify-self: center;
    width: min(100%, 330px);
  }
}

/* On a phone that's on its side, the panel begins out of sight, so this goes over the title. */
@media (width <= 900px) and (height < 600px) {
  .set-aside {
    position: fixed;
    inset: 4px 8px auto;
    width: auto;
    padding-block: 7px;
    pointer-events: none;
  }
}
