.tray {
  display: grid;
  grid-template-columns: repeat(12, minmax(0, 1fr));
  gap: 7px;
  margin: 0;
  padding: 0;
  list-style: none;
}

.tray :global(li) {
  margin: 0;
}

/* A name that's wider than its picture spills into the gap on both sides. */
.tray :global(.tile > :last-child) {
  justify-self: center;
  white-space: nowrap;
}

.tray :global(.tile:disabled) {
  opacity: 1;
}

/* Beside the panel the tray is at its narrowest here, and its names would run together. */
@media (900px < width < 1024px) {
  .tray :global(.tile) {
    font-size: 0.7rem;
  }
}

@media (width < 600px) {
  .tray {
    grid-template-columns: repeat(6, minmax(0, 1fr));
  }
}

/* On a short phone, dusk's instruction needs a little of the tray's room. dusk.css has the sum. */
@media (width < 600px) and (height < 710px) {
  .tray {
    justify-self: center;
    width: min(100%, 330px);
  }
}
