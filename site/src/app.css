/* The sky fills the window, and the painter's studio runs down its side. */
.game {
  display: grid;
  grid-template: "sky studio" 100dvh / minmax(0, 1fr) clamp(20rem, 32vw, 25rem);
  background: radial-gradient(circle at 35% 50%, #141a40, var(--space) 60%);
}

/* The notice takes its room from the sky, so the studio's controls stay put when it goes. */
.outdoors { grid-area: sky; display: grid; grid-template: "notice" auto "sky" minmax(0, 1fr) / minmax(0, 1fr) }

.masthead {
  grid-area: sky;
  place-self: start;
  z-index: var(--layer-captions);
  padding: 1.25rem 1.5rem;
  pointer-events: none;
}

.masthead h1 { margin: 0; font-size: 1.25rem; font-weight: 400; line-height: 1.1; color: #f3ead8 }
.masthead em { display: block; font-size: 1.75rem; color: #f59a2e }

.studio {
  grid-area: studio;
  display: flex;
  flex-direction: column;
  gap: 0.9rem;
  padding: 1.1rem 1.5rem;
  overflow-y: auto;
  background: var(--paper);
  color: var(--ink);
}

/* Where this sits below the swatches, a scroll that kept it in place would jolt the card. */
.picker { display: grid; gap: 0.4rem; overflow-anchor: none }
.picker :global(.studies) { min-height: 2rem; padding-block: 0 }

.round-title {
  display: flex;
  align-items: baseline;
  justify-content: space-between;
  margin: 0;
  font: 600 1.6rem/1.1 var(--font-heading);
}

.round-title small { font: 0.85rem var(--font-sans); color: var(--faint-ink) }

/* In a small sky, the things in its corners shrink so as to stay off the orbit. */
@media (width < 64rem), (height < 38rem) {
  .masthead { padding: 0.6rem 0.8rem }
  .masthead h1 { font-size: 0.9rem }
  .masthead em { font-size: 1.1rem }
  .studio { gap: 0.5rem; padding: 0.7rem 1rem }
  .round-title { font-size: 1.25rem }
}

/* On an upright screen, or a phone that's held sideways, the colors make way for Send. */
@media (orientation: portrait), (height < 30rem) {
  .picker, .studio > :global(.easel) { order: 1 }
}

/* On an upright screen the studio goes below the sky. */
@media (orientation: portrait) {
  .game { grid-template: "sky" min(100vw + 2.5rem, 57dvh) "studio" auto / minmax(0, 1fr); min-height: 100dvh }
  .studio { padding-inline: max(1rem, 50vw - 17rem); border-radius: 1rem 1rem 0 0; overflow: visible }
}
