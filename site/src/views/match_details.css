.detail { color: var(--muted-foreground); font-size: 0.875rem; font-weight: 400; line-height: 1.3; text-wrap: balance }
.loved { display: inline-flex; align-items: center; gap: 0.3rem; color: var(--love); font-size: 0.85rem; font-weight: 600 }
.loved :global(svg) { width: 0.9rem; fill: currentColor }
.crown { display: inline-flex }
.crown :global(svg) { color: var(--maybe); fill: var(--gold) }
