.stage {
  grid-area: sky;
  position: relative;
  cursor: crosshair;
  outline: none;
  touch-action: none;
  user-select: none;
}

.stage.over-sun { cursor: grab }
.stage canvas { position: absolute; inset: 0; z-index: var(--layer-canvases); width: 100%; height: 100% }

/* A high-contrast theme may recolor the words and the controls, but not the light or the paint. */
@media (forced-colors: active) {
  .stage { forced-color-adjust: none; background: var(--space) }
}
