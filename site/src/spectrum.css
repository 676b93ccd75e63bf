.spectrum {
  grid-area: sky;
  place-self: end start;
  z-index: var(--layer-captions);
  margin: 1.1rem 1.5rem;
  pointer-events: none;
}

.bands { display: flex; gap: 4px; height: 4.5rem }
.band { position: relative; width: 1rem; border-radius: 2px; background: rgb(255 255 255 / 0.08) }
.left, .wanted { position: absolute; inset-inline: 0; bottom: 0; border-radius: 2px }
.wanted { height: 2px; inset-inline: -1px; margin-bottom: -1px; background: #fff; box-shadow: 0 0 2px #000 }

figcaption { margin-top: 0.4rem; font-size: 0.75rem; line-height: 1.3; color: #b9bcd8 }

@media (width < 64rem), (height < 38rem) {
  .spectrum { margin: 0.6rem }
  .bands { gap: 2px; height: 2.4rem }
  .band { width: 0.4rem }
  figcaption { display: none }
}

@media (forced-colors: active) {
  .bands { forced-color-adjust: none }
}
