.tally { margin: 0; color: var(--faint-ink) }
