.studies { border: 1px solid var(--rule); background: none }

.study-sheet { width: min(40rem, 100vw - 1rem); max-width: none; padding: 1rem min(1.5rem, 3vw) }
header { display: flex; align-items: center; justify-content: space-between; margin: 0 }
h2 { margin: 0 }

ol {
  display: grid;
  grid-template-columns: repeat(10, minmax(0, 1fr));
  gap: 0.2rem 0;
  margin: 0.6rem 0 0;
  padding: 0;
  list-style: none;
}

li { margin: 0 }

li button {
  display: grid;
  justify-items: center;
  gap: 0.1rem;
  width: 100%;
  padding: 0.25rem 0 0.15rem;
  font-size: 0.75rem;
  line-height: 1.1;
  border-radius: 0.4rem;
}

li [aria-current="step"] { background: rgb(43 34 48 / 0.08); box-shadow: inset 0 0 0 1.5px var(--ink); font-weight: 700 }
li button :global(.dab) { width: min(1.6rem, 72%); height: auto; aspect-ratio: 1; box-shadow: inset 0 0 0 1px rgb(0 0 0 / 0.08) }

@media (width < 30rem) {
  li button { font-size: min(0.75rem, 2.4vw) }
  .study-number { font-size: 0.75rem }
}

@media (forced-colors: active) {
  li [aria-current="step"] { border: 1px solid }
}
