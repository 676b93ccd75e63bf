/* The two strokes touch, since colors are easiest to compare along an edge that they share. */
.comparison { display: grid; grid-template-columns: 1fr 1fr }
figure { margin: 0 }
figcaption { text-align: center; font-size: 0.85rem; color: var(--faint-ink) }
svg, .blank { display: block; width: 100%; height: 7rem }
.bristles { fill: none; stroke: var(--paper); stroke-width: 0.7; opacity: 0.35 }
.arrived { scale: -1 1 }
.brushed { animation: brush 0.5s ease-out }

@keyframes brush {
  from { clip-path: inset(0 0 100% 0) }
  to { clip-path: inset(0) }
}

.blank {
  display: grid;
  place-items: center;
  box-sizing: border-box;
  border: 1.5px dashed var(--rule);
  border-inline-start: 0;
  border-radius: 0 0.6rem 0.6rem 0;
  font: italic 1rem var(--font-heading);
  color: var(--faint-ink);
}

.request { margin: -0.4rem 0 0; font: italic 1rem/1.25 var(--font-heading) }

/* This keeps its room while it's empty, so that Send stays put. */
.verdict { --room: 4.2rem; display: flex; min-height: var(--room); margin-block: -0.5rem }
.judgment { display: flex; flex: 1; align-items: center; gap: 1rem }
.verdict p { margin: 0 }
.remark { font: italic 1.05rem/1.3 var(--font-heading) }

/* The percent stays where it was counting, when the stars and even a long remark join it. */
.score {
  display: grid;
  grid-template-rows: auto 1em;
  place-content: center;
  justify-items: center;
  align-self: start;
  flex: 0 0 5rem;
  height: var(--room);
}

.score strong { font: 600 2rem/1.1 var(--font-heading) }

.stars { color: var(--rule); line-height: 1; white-space: nowrap }
.earned { color: #c2560c }

.swatches { display: flex; flex-wrap: wrap; gap: 0.3rem; margin: 0; padding: 0; list-style: none }
.swatches li { margin: 0 }

.swatches button {
  display: grid;
  justify-items: center;
  padding: 0.2rem 0.2rem 0.1rem;
  border-radius: 0.35rem;
  font-size: 0.75rem;
  color: var(--faint-ink);
}

/* The swatch that's on the card is set in ink, and the focus is only a thin line. */
.swatches [aria-pressed="true"] { background: var(--ink); color: var(--paper); font-weight: 700 }
.swatches [aria-pressed="true"] .chip-of-paint { box-shadow: 0 0 0 1px var(--paper) }
.swatches button:focus-visible { outline: 1px dashed var(--ink); outline-offset: 1px }

.chip-of-paint {
  width: 1.85rem;
  height: 1.6rem;
  border-radius: 3px 5px 9px 4px / 4px 3px 5px 9px;
  box-shadow: inset 0 0 0 1px rgb(0 0 0 / 0.08);
}

@media (width < 64rem), (height < 38rem) {
  svg, .blank { height: 4rem }
  .request { font-size: 0.9rem; line-height: 1.2 }
  .verdict { --room: 3.4rem; margin-block: 0 }
  .judgment { gap: 0.5rem }
  .remark { font-size: 0.95rem; line-height: 1.2 }
  .score strong { font-size: 1.75rem }
}

@media (prefers-reduced-motion: reduce) {
  .brushed { animation: none }
}

@media (forced-colors: active) {
  .swatches [aria-pressed="true"] { background: Highlight; color: HighlightText }
  .chip-of-paint { forced-color-adjust: none; outline: 1px solid CanvasText }
  .stars > :not(.earned) { opacity: 0.25 }
}
