/* It stays in sight however tall the panel is, and reaches out over the panel's padding. */
.way-forward {
  position: sticky;
  bottom: 0;
  display: flex;
  flex-wrap: wrap;
  gap: 8px;
  margin: auto -16px -10px;
  padding: 10px 16px;
  border-radius: 0 0 var(--radius) var(--radius);
  background: var(--slate);
}

/* Its padding takes the place of the gap above it. */
:global(.panel > :has(+ .way-forward)) {
  margin-bottom: -10px;
}

.way-forward > :global(button) {
  flex: auto;
  padding-inline: 4px; /* They grow to fill the row, and three have to fit in it. */
}

/* Beside Undo, a touch screen's larger letters would need a second row. */
.way-forward:has(.undo) > :global(button) {
  font-size: 0.875rem;
}

.way-forward > .undo {
  flex: 0 0 3.5em;
}
