.clutches,
.clutch {
  display: grid;
  gap: 8px;
}

.clutch + .clutch {
  padding-top: 10px;
  border-top: 1px solid var(--line);
}

.quota {
  width: 100%;
  font-size: 0.9rem;
  font-weight: 600;
}

.clutch h3 {
  font-size: 1.2rem;
}

.clutch :global(.twig) {
  width: 100%;
  height: auto;
  border-radius: 8px;
  background: radial-gradient(90% 120% at 50% 20%, #e6e4c8, #b4bc98);
}

.meals {
  display: grid;
  grid-template-columns: 1fr auto;
  gap: 8px;
  align-items: center;
}

.leaves {
  display: grid;
  grid-template-columns: repeat(5, minmax(0, 1fr));
  gap: 5px;
}

.leaves button {
  display: grid;
  gap: 0;
  justify-content: center;
  padding: 6px 0;
  white-space: nowrap;
}

.leaves small {
  font-size: 0.7rem;
  font-weight: 400;
}

.parents,
.brood {
  display: grid;
  grid-template-columns: repeat(4, minmax(0, 1fr));
  gap: 8px;
  margin: 0;
  padding: 0;
  list-style: none;
}

.parents figcaption {
  grid-column: 3 / -1;
}

.brood li {
  margin: 0;
}

.young[aria-pressed="true"] :global(.portrait) {
  outline-offset: 0;
}

@media (prefers-reduced-motion: no-preference) {
  .brood li {
    animation: emerge 0.7s ease-out backwards;
  }

  .brood li:nth-child(4n + 2) { animation-delay: 0.15s; }
  .brood li:nth-child(4n + 3) { animation-delay: 0.3s; }
  .brood li:nth-child(4n) { animation-delay: 0.45s; }
}

@keyframes emerge {
  from {
    opacity: 0;
    transform: translateY(-30px) scale(0.15, 0.7);
  }
}
