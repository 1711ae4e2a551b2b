.daytime {
  display: grid;
  grid-template-columns: minmax(0, 1.15fr) minmax(0, 1fr);
  gap: 16px;
  align-items: start;
}

/* The street stays in sight while the moths scroll by. */
.outlook {
  position: sticky;
  top: 12px;
}

.outlook,
.trying,
.notes {
  display: grid;
  gap: 8px;
}

.daytime :global(:is(p, h3)) {
  margin-block: 0;
}

/* A control that takes the focus is scrolled clear of the street and the buttons. */
.panel :global(:is(button, summary):not(footer *)) {
  scroll-margin-block: var(--street-height, 0) 100px;
}

.trying > p {
  min-height: 2.6em;
  font-size: 0.85rem;
  line-height: 1.3;
}

.chalk-box {
  display: flex;
  gap: 3px;
  align-items: center;
  white-space: nowrap;
}

.marks-left {
  flex: 1 0 5em;
  padding-inline: 4px;
  font-size: 0.8rem;
  line-height: 1.1;
  white-space: normal;
}

.chalk-box .number {
  flex: 0 1 30px;
  min-width: 0;
  padding-inline: 0;
}

.chalk-box [aria-pressed="true"] {
  background: #fff;
  color: #10121f;
}

.forecast {
  display: flex;
  gap: 8px;
  align-items: center;
  color: var(--lamp);
  font-size: 0.85rem;
}

/* In one column, the moths scroll between the street and the buttons, and the notes follow them. */
@media (width <= 900px) and (orientation: portrait) {
  .daytime {
    display: flex;
    flex-direction: column;
    gap: 10px;
    align-items: stretch;
    --street-height: calc(min(62.5vw, 37.5dvh) + 100px);
  }

  .outlook,
  .panel {
    display: contents;
  }

  .trying {
    position: sticky;
    top: 0;
    z-index: 2;
    grid-template-columns: minmax(0, 60dvh);
    gap: 6px;
    justify-content: center;
    margin: -6px -10px 0;
    padding: 6px 10px;
    border-bottom: 1px solid var(--line);
    background: var(--background);
  }

  .notes {
    order: 1;
    margin-top: 10px;
  }

  .panel > :global(.way-forward) {
    order: 2;
    margin: 0 -10px -10px;
    padding: 8px 10px;
    border-radius: 0;
  }
}
