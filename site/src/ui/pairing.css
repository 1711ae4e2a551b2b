.adults {
  display: grid;
  grid-template-columns: repeat(auto-fill, minmax(92px, 1fr));
  gap: 12px;
  align-content: start;
  margin: 0;
  padding: 0;
  list-style: none;
}

.adults li {
  display: grid;
  grid-row: span 2;
  grid-template-rows: subgrid;
  row-gap: 0;
  align-items: start;
  margin: 0;
}

.adult {
  height: 100%;
  align-content: start;
  font-size: 0.85rem;
}

.adult:disabled {
  opacity: 0.45;
}

.adult strong {
  color: var(--foreground);
}

.adult small {
  font-size: 0.75rem;
  line-height: 1.25;
}

.pair-number {
  position: absolute;
  top: 6px;
  left: 6px;
  padding: 1px 9px;
  border-radius: 1em;
  background: var(--lamp);
  color: #10121f;
  font-weight: 700;
}

.boxes {
  display: grid;
  gap: 8px;
  margin: 0;
  padding: 0;
  list-style: none;
}

.boxes li {
  display: grid;
  grid-template-columns: 52px 52px 1fr auto;
  gap: 6px;
  align-items: center;
  min-height: 66px;
  margin: 0;
  padding: 6px;
  border: 1px solid var(--line);
  border-radius: var(--radius);
  font-size: 0.9rem;
}

.boxes .vacant {
  grid-template-columns: 1fr;
  border-style: dashed;
  color: var(--muted-foreground);
  text-align: center;
}

@media (width <= 600px) {
  .adults {
    grid-template-columns: repeat(4, minmax(0, 1fr));
    gap: 8px;
  }

  .adult small {
    display: none;
  }
}
