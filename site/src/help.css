.tools {
  grid-area: sky;
  place-self: start end;
  z-index: var(--layer-buttons);
  display: flex;
  margin: 1rem;
  color: #d9dbf0;
}

.gestures {
  grid-area: sky;
  place-self: end;
  z-index: var(--layer-captions);
  margin: 1.1rem 1.5rem;
  font-size: 0.8rem;
  text-align: end;
  color: #b9bcd8;
  pointer-events: none;
}

.instructions { width: min(34rem, 100vw - 2rem) }
.instructions :global(p) { color: inherit }

/* In a small sky, a corner has room for just one round button outside the orbit. */
@media (width < 64rem), (height < 38rem) {
  .gestures { display: none }
  .tools { display: contents }

  .tools :global(button) {
    grid-area: sky;
    place-self: start end;
    z-index: var(--layer-buttons);
    border-radius: 50%;
    outline-offset: -2px;
  }

  .tools :global(button:last-child) { align-self: end }
}

@media (forced-colors: active) {
  .tools :global(button) { background: Canvas }
}
