.stage {
  border-radius: var(--radius);
  box-shadow: 0 0 0 1px var(--line), 0 18px 50px rgb(0 0 0 / 0.45);
}

.overlay {
  cursor: crosshair;
  outline-offset: -3px;
}

/* On a small screen the zoom buttons would cover a poster, so they go up in the tree. */
@media (width <= 900px) {
  .stage :global(:has(> button)) {
    inset: 4px auto auto 50%;
    translate: -50% 0;
  }
}
