.controls { display: grid; gap: 0.25rem }

.dial {
  display: grid;
  grid-template-columns: 2rem auto minmax(0, 1fr) auto 3.1rem;
  align-items: center;
  gap: 0.2rem;
}

.dial input { width: 100% }
.reading { text-align: end; font-variant-numeric: tabular-nums; color: var(--faint-ink) }

.actions { display: flex; gap: 0.5rem; margin-top: 0.35rem }
.actions :global(button) { min-height: 2.9rem; font-size: 1rem }
.send { flex: 1 }

/* On an upright screen Send comes before the sliders, so that it's in view with the sky. */
@media (orientation: portrait) {
  .actions { order: -1; margin: 0 0 0.3rem }
}
