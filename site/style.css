@import "stet/look";

@palette { color: #c2560c; gray: warm; buttons: ink }

:root {
  --font-heading: "Iowan Old Style", "Palatino Linotype", Palatino, Georgia, serif;
  --space: #0a0d22;
  --paper: #f7f0e1;
  --ink: #2b2230;
  --faint-ink: #6a5d58;
  --rule: #d6c8ad;
  --stroke-height: 7rem;
}

body { margin: 0; background: var(--space) }

/* The sky fills the window, and the painter's studio runs down its side. */
.game {
  display: grid;
  grid-template: "sky studio" 100dvh / minmax(0, 1fr) clamp(20rem, 32vw, 25rem);
  background: radial-gradient(circle at 35% 50%, #141a40, var(--space) 60%);
}

/* The notice takes its room from the sky, so the studio's controls stay put when it goes. */
.outdoors { grid-area: sky; display: grid; grid-template: "notice" auto "sky" minmax(0, 1fr) / minmax(0, 1fr) }

.notice-strip { grid-area: notice }
.notice { margin: 0; padding: 0.6rem 1.5rem; background: #f6cb79; color: var(--ink) }

.masthead {
  grid-area: sky;
  place-self: start;
  z-index: 1;
  padding: 1.25rem 1.5rem;
  pointer-events: none;
}

.masthead h1 { margin: 0; font-size: 1.25rem; font-weight: 400; line-height: 1.1; color: #f3ead8 }
.masthead em { display: block; font-size: 1.75rem; color: #f59a2e }

.stage {
  grid-area: sky;
  position: relative;
  cursor: crosshair;
  outline: none;
  touch-action: none;
  user-select: none;
}

.stage.over-sun { cursor: grab }

/* The sun passes in front of the title, the bars and the words. Only the buttons are above it. */
.stage canvas { position: absolute; inset: 0; z-index: 2; width: 100%; height: 100% }

.studio {
  grid-area: studio;
  display: flex;
  flex-direction: column;
  gap: 0.9rem;
  padding: 1.1rem 1.5rem;
  overflow-y: auto;
  background: var(--paper);
  color: var(--ink);
}

/* Where this sits below the swatches, a scroll that kept it in place would jolt the card. */
.picker { display: grid; gap: 0.4rem; overflow-anchor: none }
.picker .studies { min-height: 2rem; padding-block: 0 }
.studies { border: 1px solid var(--rule); background: none }

.rounds { display: grid; grid-template-columns: repeat(8, 1fr) }
.rounds button { display: grid; justify-items: center; gap: 0.35rem; padding: 0.3rem 0 0.1rem; font-size: 0.7rem }

.dab { width: 1.75rem; height: 1.75rem; border-radius: 55% 45% 52% 48% / 48% 56% 44% 52% }
.rounds [aria-current="step"] .dab { box-shadow: 0 0 0 2px var(--paper), 0 0 0 4px var(--ink) }

.controls { display: grid; gap: 0.25rem }

.dial {
  display: grid;
  grid-template-columns: 2rem auto minmax(0, 1fr) auto 3.1rem;
  align-items: center;
  gap: 0.2rem;
}

.dial input { width: 100% }
.reading { text-align: end; font-variant-numeric: tabular-nums; color: var(--faint-ink) }

.actions { display: flex; gap: 0.5rem; margin-top: 0.35rem }
.actions button { min-height: 2.9rem; font-size: 1rem }
.send { flex: 1 }
.onward { border-color: #f59a2e; background: #f59a2e; color: var(--ink) }

.round-title {
  display: flex;
  align-items: baseline;
  justify-content: space-between;
  margin: 0;
  font: 600 1.6rem/1.1 var(--font-heading);
}

.round-title small { font: 0.85rem var(--font-sans); color: var(--faint-ink) }

/* The painting takes whatever height the rest of the studio leaves. */
.easel { display: grid; place-items: end center; flex: 1 0 7rem; padding: 0; container-type: size; cursor: zoom-in }
.easel svg { width: min(100cqw, 156cqh); height: auto }

dialog { background: var(--paper); color: var(--ink) }
dialog h2 { font: 600 1.5rem/1.2 var(--font-heading) }
dialog footer { display: flex; flex-wrap: wrap; justify-content: flex-end; gap: 0.5rem }

.exhibit { width: min(52rem, 100vw - 2rem, 160dvh - 24rem); min-width: 18rem; max-width: none }
.exhibit h2 { margin: 0; font-style: italic }
.study-sheet { width: min(40rem, 100vw - 1rem); max-width: none; padding: 1rem min(1.5rem, 3vw) }
.tally { margin: 0; color: var(--faint-ink) }

.tools { grid-area: sky; place-self: start end; z-index: 3; display: flex; margin: 1rem; color: #d9dbf0 }

.gestures {
  grid-area: sky;
  place-self: end;
  z-index: 1;
  margin: 1.1rem 1.5rem;
  font-size: 0.8rem;
  text-align: end;
  color: #b9bcd8;
  pointer-events: none;
}

.hint { margin: -0.4rem 0 0; font-size: 0.85rem; color: var(--faint-ink) }

.instructions { width: min(34rem, 100vw - 2rem) }
.instructions p { color: inherit }

/* In a small sky, the things in its corners shrink so as to stay off the orbit. */
@media (width < 64rem), (height < 38rem) {
  :root { --stroke-height: 4rem }
  .notice { padding: 0.4rem 0.8rem; font-size: 0.85rem; line-height: 1.3 }
  .masthead { padding: 0.6rem 0.8rem }
  .masthead h1 { font-size: 0.9rem }
  .masthead em { font-size: 1.1rem }
  .gestures { display: none }
  .studio { gap: 0.5rem; padding: 0.7rem 1rem }
  .round-title { font-size: 1.25rem }

  /* A corner has room for just one round button outside the orbit. */
  .tools { display: contents }
  .tools button { grid-area: sky; place-self: start end; z-index: 3; border-radius: 50%; outline-offset: -2px }
  .tools button:last-child { align-self: end }
}

/* On a phone that's held sideways, the colors make way for Send. */
@media (height < 30rem) {
  .picker, .easel { order: 1 }
}

/* On an upright screen the studio goes below the sky, with what each attempt needs at its top. */
@media (orientation: portrait) {
  .game { grid-template: "sky" min(100vw + 2.5rem, 57dvh) "studio" auto / minmax(0, 1fr); min-height: 100dvh }
  .studio { padding-inline: max(1rem, 50vw - 17rem); border-radius: 1rem 1rem 0 0; overflow: visible }
  .picker, .easel { order: 1 }
  .actions { order: -1; margin: 0 0 0.3rem }
  .easel { flex-basis: 14rem; margin-block: 0.5rem }
}

/* A high-contrast theme may recolor the words and the controls, but not the light or the paint. */
@media (forced-colors: active) {
  .stage, .bands, .dab, .chip-of-paint { forced-color-adjust: none }
  .stage { background: var(--space) }
  .tools button { background: Canvas }
  .chip-of-paint { outline: 1px solid CanvasText }
  .stars > :not(.earned) { opacity: 0.25 }
}
