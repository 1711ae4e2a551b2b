.reading {
  display: grid;
  gap: 2px;
  margin-top: 3px;
  color: var(--muted-foreground);
  font-size: 0.75rem;
  line-height: 1.25;
  text-align: center;
}

details {
  margin: 0;
  padding: 0;
  border: 0;
  border-radius: 6px;
  background: rgb(255 255 255 / 0.07);
  color: var(--safe);
}

.seen {
  color: var(--seen);
}

summary {
  display: list-item;
  margin: 0;
  padding: 3px 2px;
  align-content: center;
  color: inherit;
  font-weight: 400;
  list-style: disclosure-closed inside;
}

[open] summary {
  list-style-type: disclosure-open;
}

/* The look's own arrow needs more room than a tile has. */
summary::after {
  display: none;
}

summary span {
  display: block;
}

dl {
  display: grid;
  grid-template-columns: 1fr;
  gap: 3px;
  margin: 0;
  padding: 2px 5px 5px;
}

dl div {
  display: flex;
  justify-content: space-between;
  text-align: start;
}

dt,
dd {
  margin: 0;
  color: var(--foreground);
  font-size: inherit;
  font-weight: 400;
}

/* In a narrow tile, the line breaks before the mark and not in it. */
.best span {
  white-space: nowrap;
}

.here {
  color: var(--foreground);
  font-weight: 700;
}
