/* What the whole page shares. Each view's own rules are in the .css file beside it. */
@import "stet/look";

@palette { color: #c2560c; gray: warm; buttons: ink }

:root {
  --font-heading: "Iowan Old Style", "Palatino Linotype", Palatino, Georgia, serif;
  --space: #0a0d22;
  --paper: #f7f0e1;
  --ink: #2b2230;
  --faint-ink: #6a5d58;
  --rule: #d6c8ad;

  /* The sky's layers, from back to front. The sun is on a canvas, so it passes in front of the
     title, the bars and the words. Only the buttons are above it. */
  --layer-captions: 1;
  --layer-canvases: 2;
  --layer-buttons: 3;
}

body { margin: 0; background: var(--space) }

dialog { background: var(--paper); color: var(--ink) }
dialog h2 { font: 600 1.5rem/1.2 var(--font-heading) }
dialog footer { display: flex; flex-wrap: wrap; justify-content: flex-end; gap: 0.5rem }
