.hint { margin: -0.4rem 0 0; font-size: 0.85rem; color: var(--faint-ink) }
