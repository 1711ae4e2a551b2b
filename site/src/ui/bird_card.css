.bird-card {
  display: grid;
  grid-template-columns: 72px 1fr;
  gap: 12px;
  align-items: center;
  padding: 8px;
  border-radius: 8px;
  background: rgb(255 255 255 / 0.05);
  font-size: 0.85rem;
}

.bird-card :global(canvas) {
  width: 100%;
  border-radius: 6px;
}

.bird-card :global(svg) {
  width: 100%;
  height: 52px;
  padding: 8px;
  color: var(--lamp);
  stroke-width: 1.3;
}
