.notice-strip { grid-area: notice }
.notice { margin: 0; padding: 0.6rem 1.5rem; background: #f6cb79; color: var(--ink) }

@media (width < 64rem), (height < 38rem) {
  .notice { padding: 0.4rem 0.8rem; font-size: 0.85rem; line-height: 1.3 }
}
