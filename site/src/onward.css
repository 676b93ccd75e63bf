.onward { border-color: #f59a2e; background: #f59a2e; color: var(--ink) }
