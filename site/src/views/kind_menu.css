.kind-menu > :global(button) { display: flex; align-items: center; gap: 0.35rem; min-height: 2.5rem; padding: 0.2rem 0.6rem 0.2rem 0.9rem; border-radius: 2rem; font: inherit }
.kind-menu > :global(button) > :global(svg):last-child { width: 0.85rem; color: var(--muted-foreground) }
.kind-menu :global(.floating-panel) { font: 1rem var(--font-sans) }

@media (hover: hover) {
  .kind-menu > :global(button):hover { background: color-mix(in srgb, var(--wash) 16%, transparent) }
}
