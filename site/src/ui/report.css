.report,
.report figure {
  display: grid;
  gap: 6px;
  margin: 0;
}

.verdict {
  min-height: 2.6em;
  font-weight: 600;
  line-height: 1.3;
}

.report :global(.close-up) {
  aspect-ratio: 144 / 100;
  overflow: hidden;
  border-radius: 8px;
}

.twins {
  display: grid;
  grid-template-columns: 1fr 1fr;
  gap: 6px;
  align-items: center;
  padding: 6px;
  background: rgb(0 0 0 / 0.3);
}

.twins :global(canvas) {
  width: 100%;
  border-radius: 6px;
}

.report figcaption {
  min-height: 2.5em;
  color: var(--muted-foreground);
  font-size: 0.8rem;
  line-height: 1.25;
}

.cue {
  display: grid;
  grid-template-columns: 7.2em 1fr 2em;
  gap: 8px;
  align-items: center;
  width: 100%;
  min-height: 25px;
  padding: 0 6px;
  scroll-margin-bottom: 70px; /* A cue that takes the focus is scrolled clear of the panel's buttons. */
  font-size: 0.85rem;
  text-align: start;
}

.cue[aria-pressed="true"] {
  background: rgb(255 217 138 / 0.13);
  color: var(--lamp);
}

.cue .bar {
  height: 6px;
  border-radius: 3px;
  background: rgb(255 255 255 / 0.1);
}

.cue .bar span {
  display: block;
  height: 100%;
  border-radius: inherit;
  background: currentColor;
}

.points {
  font-variant-numeric: tabular-nums;
  text-align: end;
}

.total {
  margin-top: 3px;
  border-top: 1px solid var(--line);
  font-weight: 700;
}

.total small {
  font-weight: 400;
}
