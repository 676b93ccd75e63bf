.rounds { display: grid; grid-template-columns: repeat(8, 1fr) }
.rounds button { display: grid; justify-items: center; gap: 0.35rem; padding: 0.3rem 0 0.1rem; font-size: 0.7rem }
.rounds [aria-current="step"] :global(.dab) { box-shadow: 0 0 0 2px var(--paper), 0 0 0 4px var(--ink) }
