.lamps-out :global(:is(.overlay, .chalk)) {
  opacity: 0;
  transition: opacity 1.1s ease-in;
}

.instruction {
  min-height: 3em;
}

.loupe {
  display: grid;
  gap: 8px;
  margin: 0;
}

.loupe :global(canvas) {
  width: 100%;
  height: auto;
  aspect-ratio: 132 / 92;
  object-fit: contain;
  border-radius: 8px;
  background: rgb(228 220 202);
}

.loupe figcaption {
  min-height: 4.3em;
  font-size: 0.9rem;
}

.loupe strong {
  color: var(--lamp);
}

.set-aside {
  width: 100%;
  margin: 0;
  padding: 3px 10px;
  border: 1px solid;
  border-radius: 8px;
  background: var(--slate);
  font-size: 0.875rem;
  line-height: 1.25;
}

.mark-buttons {
  display: grid;
  grid-template-columns: repeat(6, minmax(0, 1fr));
  gap: 4px;
  width: 100%;
}

.mark-buttons button {
  display: grid;
  gap: 0;
  place-content: center;
  min-height: 44px;
  padding: 0;
  line-height: 1.15;
  white-space: nowrap;
}

.mark-buttons small {
  font-size: 0.7rem;
  font-weight: 400;
}

/* In one column, the instruction and the loupe have to fit between the tray and the buttons. */
@media (width <= 900px) {
  .panel > hgroup {
    gap: 0;
    margin-block: -6px;
  }

  .panel h2 {
    font-size: 1.2rem;
  }

  .instruction {
    min-height: 2.6em;
    font-size: 0.875rem;
    line-height: 1.3;
  }

  .loupe {
    grid-template-columns: 132px 1fr;
    gap: 12px;
  }

  .panel > :global(.way-forward) {
    gap: 6px;
    padding-block: 6px;
  }
}

/*
A phone needs about 710 pixels for all but the loupe: 110 for the masthead, 400 for the street and
its tray, 85 for the instruction and 110 for the buttons. A shorter one does without the heading.
*/
@media (width < 600px) and (height < 710px) {
  .panel h2 {
    position: absolute;
    clip-path: inset(50%);
  }
}

/* On a phone that's on its side, the panel begins out of sight, so this goes over the title. */
@media (width <= 900px) and (height < 600px) {
  .set-aside {
    position: fixed;
    inset: 4px 8px auto;
    width: auto;
    padding-block: 7px;
    pointer-events: none;
  }
}
