/* What the screens share. A view's own styles are beside it, in src/ui. */
@import "stet/look";

@palette { color: #f0b95a; gray: cool }

:root {
  --font-heading: "Iowan Old Style", "Palatino Linotype", Palatino, Georgia, "Liberation Serif", serif;
  --radius: 10px;
  --lamp: #ffd98a;
  --safe: #9fe6a8;
  --seen: #ff9482;
  --slate: #191d31;
  --line: #2d3350;
}

body {
  min-height: 100dvh;
  background: radial-gradient(120% 70% at 50% 0, #1b2040, #0c0e1b);
}

h1, h2, h3 {
  font-family: var(--font-heading);
  font-weight: 500;
  letter-spacing: 0;
  color: #f6ecd6;
}

h2 {
  font-size: 1.45rem;
}

/* The page is as wide as it can be while the street and its tray still fit the window's height. */
.app {
  display: grid;
  gap: 12px;
  max-width: clamp(1040px, (100dvh - 200px) * 1.6 + 380px, 1640px);
  margin-inline: auto;
  padding: 12px 18px;
  background: none;
  --background: #12152a;
  --card: var(--slate);
  --popover: var(--slate);
  --secondary: #2b3150;
  --muted: #232843;
  --accent: #2b3150;
  --border: var(--line);
  --muted-foreground: #aab0c8;
}

@media (width <= 900px) {
  .app {
    padding: 10px;
  }
}

.app :is(table, thead, tbody, tr, th, td) {
  background: var(--slate);
}

/* Each screen takes the focus when it opens, so that Tab goes on from there. */
main:focus {
  outline: none;
  scroll-margin-top: 100vh;
}

/* Canvases that lie one on another, as on the street and in a close-up. */
.layers {
  display: grid;
  width: 100%;
}

.layers canvas {
  grid-area: 1 / 1;
  width: 100%;
  height: auto;
}

.panel {
  display: flex;
  flex-direction: column;
  gap: 10px;
  padding: 14px 16px;
  border: 1px solid var(--line);
  border-radius: var(--radius);
  background: var(--slate);
}

.hint {
  font-size: 0.85rem;
}

/* A moth's portrait with its name below, on any screen. */
.tile {
  position: relative;
  display: grid;
  grid-template-columns: minmax(0, 1fr);
  gap: 3px;
  width: 100%;
  color: var(--muted-foreground);
  font-size: 0.78rem;
  text-align: center;
  background: none;
}

.tile:enabled:hover,
.tile[aria-pressed="true"] {
  color: var(--lamp);
}

.tile[aria-pressed="true"] .portrait {
  outline: 2px solid var(--lamp);
  outline-offset: 2px;
}
