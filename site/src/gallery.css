/* The painting takes whatever height the rest of the studio leaves. */
.easel { display: grid; place-items: end center; flex: 1 0 7rem; padding: 0; container-type: size; cursor: zoom-in }
.easel :global(svg) { width: min(100cqw, 156cqh); height: auto }

.exhibit { width: min(52rem, 100vw - 2rem, 160dvh - 24rem); min-width: 18rem; max-width: none }
.exhibit h2 { margin: 0; font-style: italic }

@media (orientation: portrait) {
  .easel { flex-basis: 14rem; margin-block: 0.5rem }
}
